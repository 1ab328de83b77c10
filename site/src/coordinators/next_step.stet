// Tells the coordinator what comes next, and lets them do it.
import calls
import locale
import messages
import widgets/dialog
import /share/legible { shown }
import /share/plan { District, Plan }
import /src/budgets { Budget }
import /src/delegates { Seat }
import /src/people { Person }
import /src/stages
import /src/years
import ../format { to_the_minute }
import ../layout { Field }
import ./publish_step { PublishStep }

pub view NextStep(budget: Budget, next_year: Int) {
  <div class="card stack next-step">
    match budget.stage {
      :grading => <LockStep year={budget.year} plan={budget.plan}/>
      :locked => <OpenStep budget={budget}/>
      :ranking(deadline) => <PublishStep budget={budget} deadline={deadline}/>
      :published => {
        <hgroup><h2>{say(:done_title)}</h2><p>{say(:done_help)}</p></hgroup>
        <StartForm year={next_year}/>
      }
    }
  </div>
}

pub view StartForm(year: Int) {
  // allow(unchecked-edit): the year is only a suggestion, and replaces nothing.
  <form class="row fields" on.submit={await Server.years.start(form)}>
    <Field label={say(:year)} name="year" inputmode="numeric" value="{year}" required/>
    <button class="primary">{say(:start)}</button>
  </form>
}

view LockStep(year: Int, plan: Plan) {
  live decision = calls.deciding_on(plan)

  fn discard() {
    if await dialog.confirm(say(:ask_discard), accept: say(:yes_discard), is_destructive: true) {
      await Server.years.discard(year, @decision.seen)
    }
  }

  <hgroup><h2>{say(:lock_title)}</h2><p>{say(:lock_help)}</p></hgroup>
  <div class="row">
    <button
      class="primary"
      disabled={not plan.is_ready()}
      on.click={await Server.stages.lock(year, @decision.seen)}
    >
      {say(:lock)}
    </button>
    if plan.themes.is_empty() or plan.districts.is_empty() {
      <span class="muted">{say(:nothing_to_lock)}</span>
    } else if not plan.is_ready() {
      <span class="muted">{say(:grades_to_go(plan.missing_grades()))}</span>
    }
    <button class="ghost end" on.click={await discard()}>{say(:discard)}</button>
  </div>
}

view OpenStep(budget: Budget) {
  live decision = calls.deciding_on(budget.plan)
  live vacant = budget.plan.districts.filter(it => not budget.delegates.has(it.id))
  live seats = Server.delegates.seats(budget.year)
  live everyone = Server.people.list()
  live shut_out = with_disabled_delegates(budget.plan, @seats else [], @everyone else [])

  fn open(deadline: Moment) {
    detail = say(:open_detail(to_the_minute(deadline)))
    if await dialog.confirm(say(:ask_open), detail: detail, accept: say(:yes_open)) {
      await Server.stages.open_ranking(budget.year, @decision.seen, deadline)
    }
  }

  <hgroup><h2>{say(:open_title)}</h2><p>{say(:open_help)}</p></hgroup>
  if not @vacant.is_empty() {
    <p class="alert warning">{say(:vacant(locale.list(@vacant.map(it => shown(it.name)))))}</p>
  }
  if not @shut_out.is_empty() {
    <p class="alert warning">{say(:shut_out(locale.list(@shut_out.map(it => shown(it.name)))))}</p>
  }
  <form class="row fields" on.submit={await open(form)}>
    <Field label={say(:deadline)} name="deadline" type="datetime-local" required/>
    <button class="primary">{say(:open)}</button>
    <button type="button" class="ghost end" on.click={await Server.stages.unlock(budget.year)}>
      {say(:unlock)}
    </button>
  </form>
  <p class="muted">{say(:minimum)}</p>
}

fn with_disabled_delegates(plan: Plan, seats: [Seat], everyone: [Person]) -> List<District> {
  disabled = everyone.filter(it => it.is_disabled)
  seats
    .filter(seat => disabled.any(person => person.id == seat.person_id))
    .filter_map(seat => plan.district(seat.district_id))
}

table Say                  | text: Literal? {
  lock_title               | `Enter the pots and grades, and then lock them`
  lock_help                | `Residents can already see this draft. Locking fixes the districts, themes, pots and grades, so that every assembly knows them before it ranks.`
  lock                     | `Lock the grades`
  nothing_to_lock          | `Add a theme and a district first.`
  grades_to_go(count: Int) | `{count, plural, one {# grade is} other {# grades are}} still to be entered.`
  discard                  | `Discard this draft`
  ask_discard              | `Discard this draft, with all of its pots and grades?`
  yes_discard              | `Discard`
  open_title               | `Open ranking when the grades have been checked`
  open_help                | `If someone finds a mistake before then, you can still unlock them.`
  vacant(places: Text)     | `There's no delegate yet for {places}.`
  shut_out(places: Text)   | `The delegate's account is disabled for {places}.`
  deadline                 | `Deadline for rankings`
  minimum                  | `The deadline has to be at least 72 hours away.`
  open                     | `Open ranking`
  unlock                   | `Unlock the grades`
  ask_open                 | `Open ranking?`
  open_detail(time: Text)  | `The grades and pots can never be changed again. Delegates will have until {time}.`
  yes_open                 | `Open it`
  done_title               | `The results are published`
  done_help                | `When it's time, start the next budget. It begins as a copy of this one's districts, themes, pots, scales, grades and delegates, but needs fresh figures for each theme that has a scale.`
  year                     | `Budget year`
  start                    | `Start the budget`
}

Say is translated
