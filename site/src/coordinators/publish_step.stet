// While ranking is open, the coordinator follows who has sent theirs, and then publishes.
import locale
import messages
import widgets/dialog
import /share/legible { shown }
import /src/budgets { Budget }
import /src/stages
import ../format { in_local_time, to_the_minute, to_the_second }
import ../layout { Field }

pub view PublishStep(budget: Budget, deadline: Moment) {
  live time = to_the_minute(deadline)
  live awaited = budget.plan.districts.filter(it => not budget.have_ranked.has(it.id))
  live awaited_names = locale.list(@awaited.map(it => shown(it.name)))
  live is_due = budget.is_past_deadline or @awaited.is_empty()

  fn publish() {
    detail = say(if @awaited.is_empty() { :is_final } else { :left_out(@awaited_names) })
    if await dialog.confirm(say(:ask_publish), detail: detail, accept: say(:yes)) {
      await Server.stages.publish(budget.year) catch e { fail in_local_time(e) }
    }
  }

  <hgroup>
    <h2>
      {say(if budget.is_past_deadline { :closed(@time) } else { :open_until(@time) })}
    </h2>
    <p>
      {say(if @awaited.is_empty() { :all_in } else { :awaited(@awaited_names) })}
    </p>
  </hgroup>
  <form
    class="row fields"
    on.submit={
      await Server.stages.extend(budget.year, form)
      form.reset()
    }
  >
    <Field label={say(:new_deadline)} name="deadline" type="datetime-local" required/>
    <button>{say(:extend)}</button>
    <button
      type="button"
      class="primary end"
      disabled={not @is_due or budget.held_until is not none}
      on.click={await publish()}
    >
      {say(:publish)}
    </button>
  </form>
  if budget.held_until is some(end) {
    <p class="alert warning">{say(:held(to_the_second(end)))}</p>
  }
  if not @is_due { <p class="muted">{say(:not_yet)}</p> }
}

table Say                | text: Literal? {
  open_until(time: Text) | `Ranking is open until {time}`
  closed(time: Text)     | `Ranking closed on {time}`
  all_in                 | `Every district has sent its ranking.`
  awaited(places: Text)  | `No ranking has come from {places}.`
  new_deadline           | `Later deadline`
  extend                 | `Extend`
  publish                | `Publish the results`
  not_yet                | `You can publish after the deadline, or once every district has sent its ranking.`
  held(time: Text)       | `After a handover there are 72 hours to object, so you can't publish until {time}.`
  ask_publish            | `Publish the results?`
  is_final               | `This ends ranking and divides the pots. It can't be undone.`
  left_out(places: Text) | `No money will go to {places}. This can't be undone.`
  yes                    | `Publish`
}

Say is translated
