// Where a delegate enters what their district's assembly decided.
import messages
import /share/legible { shown }
import /share/plan { District }
import /share/ranking { Ranking }
import /src/budgets { Budget }
import /src/rankings { Assignment }
import ../format { to_the_minute }
import ../layout { Layout }
import ../stage_steps { StageSteps }
import ./ranking_form { PriorityRow, RankingForm }

view RankingScreen() at "/ranking" in Layout {
  live mine = await Server.rankings.mine()
  live latest = await Server.budgets.latest()

  <title>{say(:page_title)}</title>
  if @mine is some(mine)
      and @latest is some(budget)
      and budget.plan.district(mine.district_id) is some(district) {
    <hgroup>
      <h1>{say(:title(shown(district.name), "{budget.year}"))}</h1>
      <p>{say(situation(budget))}</p>
    </hgroup>
    <StageSteps stage={budget.stage}/>
    if budget.stage is :ranking(_) and not budget.is_past_deadline {
      if sent_by_another(mine) is some(time) {
        <p class="alert warning">"{say(:inherited(time))} {say(:replace_it)}"</p>
      }
      <RankingForm
        year={budget.year}
        themes={budget.plan.themes}
        demand={budget.demand}
        district={district}
        saved={mine.ranking}
      />
    } else if budget.stage is :grading | :locked {
      <p><a href="/">{say(:see_grades)}</a></p>
    } else if sent_by_another(mine) is some(time) {
      <p class="empty">{say(:inherited(time))}</p>
    } else {
      <FinalRanking budget={budget} district={district} sent={mine.ranking}/>
    }
  } else {
    <h1>{say(:page_title)}</h1>
    <p class="empty">{say(:no_district)}</p>
  }
}

fn sent_by_another(mine: Assignment) -> Text? {
  if mine.ranking is none { to_the_minute(try mine.sent_at) } else { none }
}

fn situation(budget: Budget) -> Say {
  match budget.stage {
    :grading | :locked => :not_open
    :ranking(deadline) if budget.is_past_deadline => :closed(to_the_minute(deadline))
    :ranking(deadline) => :open(to_the_minute(deadline))
    :published => :published
  }
}

view FinalRanking(budget: Budget, district: District, sent: Ranking?) {
  if sent is some(ranked) {
    <ul class="list">
      for i, theme_id in ranked.priorities key theme_id {
        theme = budget.plan.theme(theme_id) else continue
        <li><PriorityRow theme={theme} district={district} place={i + 1}/></li>
      }
    </ul>
  } else {
    <p class="empty">{say(:none_sent)}</p>
  }
  if budget.stage is :published {
    <p>
      <a class="button primary" href="/budgets/{budget.year}/districts/{district.id}">
        {say(:see_amount)}
      </a>
    </p>
  }
}

table Say                        | text: Literal? {
  page_title                     | `Our ranking`
  title(place: Text, year: Text) | `{place}: priorities for {year}`
  not_open                       | `Ranking hasn't opened yet.`
  open(time: Text)               | `Send your assembly's ranking by {time}. Results may be published sooner, once every district has sent one.`
  closed(time: Text)             | `Ranking closed on {time}.`
  published                      | `The results have been published.`
  inherited(time: Text)          | `Another account sent this district's ranking on {time}. You can't see it until the results are published.`
  replace_it                     | `It counts until you send your own, which replaces all of it.`
  see_grades                     | `See the pots and grades`
  see_amount                     | `See your district's amount`
  none_sent                      | `Your district didn't send a ranking.`
  no_district                    | `You aren't a district's delegate. A coordinator can appoint you.`
}

Say is translated
