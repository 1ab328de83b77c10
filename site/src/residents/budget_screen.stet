// The first screen: a year's budget for the whole city.
import icons { Icon }
import messages
import /share/plan { Plan }
import /src/budgets { Budget }
import ../figures_link { FiguresLink }
import ../format { money, to_the_minute, to_the_second }
import ../grade_table { GradeTable }
import ../layout { Layout }
import ../stage_steps { StageSteps }
import ./budget_lists { DistrictList, PotList }

view Home() at "/" in Layout {
  live latest = await Server.budgets.latest()
  live years = await Server.budgets.years()

  if @latest is some(budget) {
    <YearLinks years={@years} current={budget.year}/>
    <Overview budget={budget}/>
  } else {
    <div class="banner"><hgroup><h1>{say(:welcome)}</h1><p>{say(:idea)}</p></hgroup></div>
    <p class="empty">{say(:no_budget)}</p>
  }
}

view BudgetScreen(year: Int) at "/budgets/{year}" in Layout {
  live budget = await Server.budgets.of_year(year)
  live years = await Server.budgets.years()

  <YearLinks years={@years} current={year}/>
  <Overview budget={@budget}/>
}

view YearLinks(years: List<Int>, current: Int) {
  if years.size > 1 {
    <nav class="row" aria-label={say(:years)}>
      for year in years {
        <a
          class="button"
          class.ghost={year != current}
          href="/budgets/{year}"
          aria-current={if year == current { "page" }}
        >
          "{year}"
        </a>
      }
    </nav>
  }
}

view Overview(budget: Budget) {
  <title>{say(:title("{budget.year}"))}</title>
  <div class="banner">
    <hgroup><h1>{say(:title("{budget.year}"))}</h1><p>{say(:idea)}</p></hgroup>
    <Totals budget={budget}/>
  </div>
  <StageSteps stage={budget.stage}/>
  <div class="row">
    <p>{situation(budget)}</p>
    <a class="button end" href="/budgets/{budget.year}/record">
      <Icon name={icons.scroll_text}/>{say(:record)}
    </a>
    <FiguresLink year={budget.year}/>
    if budget.stage is :published {
      <a class="button" href="/budgets/{budget.year}/results.csv" rel="external">
        <Icon name={icons.download}/>{say(:spreadsheet)}
      </a>
    }
  </div>
  if budget.held_until is some(end) {
    <p class="alert warning">{say(:held(to_the_second(end)))}</p>
  }
  <div class="columns">
    <section class="wide"><DistrictList budget={budget}/></section>
    <section><PotList budget={budget}/></section>
  </div>
  if not budget.plan.districts.is_empty() { <PublicGrades plan={budget.plan}/> }
}

pub view PublicGrades(plan: Plan) {
  <section>
    <h2>{say(:grades)}</h2>
    <GradeTable plan={plan}/>
  </section>
}

view Totals(budget: Budget) {
  live unranked = budget.results?.divisions.filter(it => it.shares.is_empty()) else []

  <dl class="figures">
    <div><dt>{say(:in_pots)}</dt><dd>{money(budget.plan.themes.sum(it => it.pot.units))}</dd></div>
    if not @unranked.is_empty() {
      <div><dt>{say(:undivided)}</dt><dd>{money(@unranked.sum(it => it.theme.pot.units))}</dd></div>
    }
    if budget.stage is :ranking(_) | :published {
      <div>
        <dt>{say(:have_ranked)}</dt>
        <dd>{say(:out_of(budget.have_ranked.size, budget.plan.districts.size))}</dd>
      </div>
    }
  </dl>
}

pub view BudgetLink(year: Int) {
  <nav><a href="/budgets/{year}">"← " {say(:title("{year}"))}</a></nav>
}

// Says where a budget stands, in a sentence or two.
pub fn situation(budget: Budget) -> Text {
  say(match budget.stage {
    :grading => :draft
    :locked => :locked
    :ranking(deadline) if budget.is_past_deadline => :closed(to_the_minute(deadline))
    :ranking(deadline) => :open(to_the_minute(deadline))
    :published => :published
  })
}

table Say                        | text: Literal? {
  welcome                        | `Your priorities, your district's money`
  idea                           | `Neighborhood assemblies rank what they need most, and a published formula turns that into money for each district.`
  no_budget                      | `No budget has been started yet.`
  title(year: Text)              | `The {year} budget`
  record                         | `Public record`
  years                          | `Years`
  spreadsheet                    | `Spreadsheet`
  in_pots                        | `In the pots`
  undivided                      | `Not divided`
  have_ranked                    | `Districts that ranked`
  out_of(count: Int, total: Int) | `{count} of {total}`
  grades                         | `Every district's grades`
  draft                          | `These pots and grades are a draft. They'll be locked before ranking opens.`
  locked                         | `The pots and grades are locked. Tell the coordinator about any mistake before ranking opens.`
  open(time: Text)               | `Delegates have until {time} to send their rankings, which stay sealed until the results are published.`
  closed(time: Text)             | `Ranking closed on {time}. The results haven't been published yet.`
  held(time: Text)               | `A coordinator has appointed, removed or disabled a delegate. So that there's time to object, the results can't be published until {time}.`
  published                      | `The results are final. Open your district to see its amount explained, point by point.`
}

Say is translated
