// A budget's two lists: its districts, and its pots.
import messages
import text_search
import /share/legible { as_it_reads, shown }
import /share/formula { Results }
import /share/plan { District }
import /src/budgets { Budget }
import ../demand_line { demand_line }
import ../format { money, percent_of }
import ../theme_label { ThemeLabel }

pub view DistrictList(budget: Budget) {
  var search = ""
  live wanted = as_it_reads(@search)
  live found =
    budget.plan.districts.filter(it => text_search.contains(as_it_reads(it.name), @wanted))
  live largest =
    budget.plan.districts.map(it => budget.results?.total_for(it.id) else 0).max() else 0

  <div class="row">
    <h2>{say(:districts)}</h2>
    <input type="search" aria-label={say(:find)} placeholder={say(:find)} value={edit @search}/>
  </div>
  if @found.is_empty() {
    <p class="empty">
      {say(if @wanted.is_empty() { :no_districts } else { :no_match })}
    </p>
  }
  <ul class="districts">
    for district in @found {
      <DistrictRow budget={budget} district={district} largest={@largest}/>
    }
  </ul>
}

view DistrictRow(budget: Budget, district: District, largest: Int) {
  <li>
    <a href="/budgets/{budget.year}/districts/{district.id}">{shown(district.name)}</a>
    if budget.results is some(results) {
      <strong class="number">{money(results.total_for(district.id))}</strong>
      <MoneyBar results={results} district_id={district.id} largest={largest}/>
    } else if budget.have_ranked.has(district.id) {
      <span class="status success">{say(:sent)}</span>
    } else if budget.stage is :ranking(_) {
      <span class="status warning">{say(:not_sent)}</span>
    } else {
      <span class="muted">{say(:residents(district.residents))}</span>
    }
  </li>
}

// Every bar has the same scale, on which the largest district's total fills the row.
view MoneyBar(results: Results, district_id: Str, largest: Int) {
  <div class="bar" aria-hidden="true">
    for division in results.divisions key division.theme.id {
      amount = (division.share_of(district_id) else continue).part.amount()
      <span
        class="tint-{division.theme.symbol.name}"
        style.width="{percent_of(amount, largest)}%"
        title="{shown(division.theme.name)}: {money(amount)}"
      ></span>
    }
  </div>
}

pub view PotList(budget: Budget) {
  <h2>{say(:pots)}</h2>
  if budget.plan.themes.is_empty() { <p class="empty">{say(:no_themes)}</p> }
  <ul class="pots">
    for theme in budget.plan.themes {
      <li>
        <a href="/budgets/{budget.year}/themes/{theme.id}"><ThemeLabel theme={theme}/></a>
        <strong class="number">{money(theme.pot.units)}</strong>
        if budget.demand is some(demand) {
          <small class="demand muted">{demand_line(demand, theme.id)}</small>
        }
      </li>
    }
  </ul>
}

table Say               | text: Literal? {
  districts             | `Districts`
  find                  | `Find your district`
  no_districts          | `No districts have been added yet.`
  no_match              | `No district has that name.`
  sent                  | `Ranking sent`
  not_sent              | `No ranking yet`
  residents(count: Int) | `{count, plural, one {# resident} other {# residents}}`
  pots                  | `Pots`
  no_themes             | `No themes have been added yet.`
}

Say is translated
