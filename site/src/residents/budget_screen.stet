// The first screen: a year's budget for the whole city.
import messages
import /src/budgets
import ../layout { Layout }

view Home() at "/" in Layout {
  live latest = await Server.budgets.latest()

  if @latest is some(budget) {
    <h1>{say(:title("{budget.year}"))}</h1>
  } else {
    <p class="empty">{say(:no_budget)}</p>
  }
}

table Say           | text: Literal? {
  title(year: Text) | `The {year} budget`
  no_budget         | `No budget has been started yet.`
}

Say is translated
