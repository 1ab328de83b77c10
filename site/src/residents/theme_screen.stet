// One pot, and how it was divided among the districts that ranked its theme.
import messages
import /share/legible { shown }
import /share/formula { Division }
import /share/plan { Plan, Theme }
import /src/budgets
import ../demand_line { demand_line }
import ../format { money }
import ../layout { Layout }
import ./budget_screen { BudgetLink, PublicGrades, situation }
import ./division_table { DivisionTable }

view ThemeScreen(year: Int, id: Text) at "/budgets/{year}/themes/{id}" in Layout {
  live budget = await Server.budgets.of_year(year)
  live division = @budget.results?.division_of(id)

  <BudgetLink year={year}/>
  if @budget.plan.theme(id) is some(theme) {
    <title>"{shown(theme.name)}, {year}"</title>
    <ThemeBanner theme={theme} division={@division}/>
    if @budget.demand is some(demand) { <p class="demand">{demand_line(demand, id)}</p> }
    match @division {
      none => {
        <p>{situation(@budget)}</p>
        <PublicGrades plan={Plan { ..@budget.plan, themes: [theme] }}/>
      }
      some(unranked) if unranked.shares.is_empty() => <p class="alert warning">{say(:unranked)}</p>
      some(divided) => <DivisionTable division={divided} districts={@budget.plan.districts}/>
    }
  } else {
    <h1>{say(:unknown)}</h1>
  }
}

view ThemeBanner(theme: Theme, division: Division?) {
  <div class="banner">
    <hgroup><h1>{shown(theme.name)}</h1><p>{say(:rule)}</p></hgroup>
    <dl class="figures">
      <div><dt>{say(:pot)}</dt><dd>{money(theme.pot.units)}</dd></div>
      if division is some(divided) {
        <div><dt>{say(:points)}</dt><dd>"{divided.total_points()}"</dd></div>
      }
    </dl>
  </div>
}

table Say  | text: Literal? {
  unknown  | `This budget has no such theme.`
  unranked | `No district ranked this theme, so its pot wasn't divided.`
  rule     | `This pot is divided in proportion to points, among only the districts that ranked it.`
  pot      | `Pot`
  points   | `Points in all`
}

Say is translated
