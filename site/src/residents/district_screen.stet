// One district's amount, explained point by point.
import messages
import /share/legible { shown }
import /share/formula { Results }
import /share/plan { District }
import /share/ranking { Ranking }
import /src/budgets { Budget }
import /src/handovers
import ../format { money }
import ../layout { Layout }
import ../stage_steps { StageSteps }
import ../theme_label { ThemeLabel }
import ./budget_screen { BudgetLink, situation }
import ./grade_reasons { GradeReasons }
import ./record_screen { RecordLines }
import ./share_card { ShareCard }

view DistrictScreen(year: Int, id: Text) at "/budgets/{year}/districts/{id}" in Layout {
  live budget = await Server.budgets.of_year(year)
  live changes = await Server.handovers.of_district(year, id)

  <BudgetLink year={year}/>
  if @budget.plan.district(id) is some(district) {
    <title>"{shown(district.name)}, {year}"</title>
    <DistrictBanner budget={@budget} district={district}/>
    if @budget.results is some(results) {
      <Explanation budget={@budget} district={district} results={results}/>
    } else {
      <StageSteps stage={@budget.stage}/>
      <p>{situation(@budget)}</p>
    }
    <GradeReasons plan={@budget.plan} district={district}/>
    if not @changes.is_empty() {
      <section>
        <hgroup><h2>{say(:handovers)}</h2><p>{say(:handovers_help)}</p></hgroup>
        <RecordLines lines={@changes}/>
      </section>
    }
  } else {
    <h1>{say(:unknown)}</h1>
  }
}

view DistrictBanner(budget: Budget, district: District) {
  <div class="banner">
    <hgroup>
      <h1>{shown(district.name)}</h1>
      <p>
        {say(:residents(district.residents))}
        if budget.delegates.get(district.id) is some(name) { " · {say(:delegate(shown(name)))}" }
      </p>
    </hgroup>
    if budget.results?.total_for(district.id) is some(total) {
      per_resident = (total + district.residents / 2) / district.residents
      <dl class="figures">
        <div><dt>{say(:total("{budget.year}"))}</dt><dd>{money(total)}</dd></div>
        <div><dt>{say(:per_resident)}</dt><dd>{money(per_resident)}</dd></div>
      </dl>
    }
  </div>
}

view Explanation(budget: Budget, district: District, results: Results) {
  if results.rankings.get(district.id) is some(sent) {
    <AssemblyNote sent={sent}/>
    for theme_id in sent.priorities {
      division = results.division_of(theme_id) else continue
      share = division.share_of(district.id) else continue
      <ShareCard budget={budget} division={division} share={share}/>
    }
    <Sum results={results} district_id={district.id} priorities={sent.priorities}/>
  } else {
    <p class="alert warning">{say(:no_ranking)}</p>
  }
}

view AssemblyNote(sent: Ranking) {
  <hgroup class="assembly">
    <h2>{say(:explained)}</h2>
    <p>
      if sent.attendance is some(count) { "{say(:attendance(count))} " }
      {say(:ranked(sent.priorities.size))}
    </p>
  </hgroup>
  if not sent.note.is_blank() { <blockquote>{sent.note}</blockquote> }
}

view Sum(results: Results, district_id: Str, priorities: List<Text>) {
  live ranked = priorities.filter_map(id => results.division_of(id))
  live others = results.divisions.filter(it => not priorities.has(it.theme.id))

  <section>
    <h2>{say(:adding_up)}</h2>
    <ul class="list sum">
      for division in @ranked + @others key division.theme.id {
        <li>
          <div><ThemeLabel theme={division.theme}/></div>
          if division.share_of(district_id) is some(share) {
            <span class="number">{money(share.part.amount())}</span>
          } else {
            <span class="number muted">{say(:not_ranked)}</span>
          }
        </li>
      }
      <li>
        <div><strong>{say(:sum)}</strong></div>
        <strong class="number">{money(results.total_for(district_id))}</strong>
      </li>
    </ul>
  </section>
}

table Say                | text: Literal? {
  unknown                | `This budget has no such district.`
  residents(count: Int)  | `{count, plural, one {# resident} other {# residents}}`
  delegate(name: Text)   | `Delegate: {name}`
  total(year: Text)      | `Total for {year}`
  per_resident           | `Per resident`
  no_ranking             | `This district didn't send a ranking, so it has no share of any pot.`
  explained              | `Where this amount comes from`
  attendance(count: Int) | `{count, plural, one {# person} other {# people}} came to the assembly.`
  ranked(count: Int)     | `The district ranked {count, plural, one {# theme, and has a share of that pot} other {# themes, and has a share of each of those pots}}.`
  adding_up              | `Adding it up`
  not_ranked             | `Not ranked, so no share`
  sum                    | `Total`
  handovers              | `Handovers`
  handovers_help         | `What coordinators did to this district's seat after ranking opened.`
}

Say is translated
