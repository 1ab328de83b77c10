// A budget's public record, with the newest entry first.
import locale
import messages
import /share/legible { shown }
import /src/record { Line }
import ../format { to_the_minute }
import ../layout { Layout }
import ./budget_screen { BudgetLink }

view RecordScreen(year: Int, before: Text? = none) at "/budgets/{year}/record" in Layout {
  live page = await Server.record.newest(year, before)

  <title>{say(:title)}</title>
  <BudgetLink year={year}/>
  <hgroup><h1>{say(:title)}</h1><p>{say(:help)}</p></hgroup>
  if @page.lines.is_empty() { <p class="empty">{say(:empty)}</p> }
  <RecordLines lines={@page.lines}/>
  if @page.next is some(next) {
    <nav><a href="/budgets/{year}/record?before={next}">{say(:older)}</a></nav>
  }
}

pub view RecordLines(lines: List<Line>) {
  <ul class="list record">
    for line in lines {
      <li><p>{say(sentence(line))}</p><time class="muted">{locale.date_time(line.at)}</time></li>
    }
  </ul>
}

fn sentence(line: Line) -> Say {
  who = shown(line.author)
  match line.event {
    :started => :started(who)
    :discarded => :discarded(who)
    :locked => :locked(who)
    :unlocked => :unlocked(who)
    :opened(deadline) => :opened(who, to_the_minute(deadline))
    :extended(deadline) => :extended(who, to_the_minute(deadline))
    :appointed(district, delegate) => :appointed(who, shown(district), shown(delegate))
    :vacated(district) => :vacated(who, shown(district))
    :disabled(district, delegate) => :disabled(who, shown(district), shown(delegate))
    :enabled(district, delegate) => :enabled(who, shown(district), shown(delegate))
    :handover(district, :seated(delegate)) => :appointed(who, shown(district), shown(delegate))
    :handover(district, :replaced(delegate, last)) =>
      :replaced(who, shown(district), shown(delegate), shown(last))
    :handover(district, :unseated(delegate)) => :unseated(who, shown(district), shown(delegate))
    :handover(district, :disabled(delegate)) => :disabled(who, shown(district), shown(delegate))
    :ranked(district) => :ranked(who, shown(district))
    :published => :published(who)
  }
}

table Say                         | text: Literal? {
  title                           | `Public record`
  help                            | `Who did what, and when. Nobody can change or remove an entry.`
  empty                           | `Nothing has happened yet.`
  older                           | `Older entries`
  started(who: Text)              | `{who} started the budget.`
  discarded(who: Text)            | `{who} discarded the draft.`
  locked(who: Text)               | `{who} locked the grades.`
  unlocked(who: Text)             | `{who} unlocked the grades.`
  opened(who: Text, time: Text)   | `{who} opened ranking until {time}.`
  extended(who: Text, time: Text) | `{who} extended the deadline to {time}.`
  appointed(who: Text, place: Text, delegate: Text) | `{who} made {delegate} the delegate of {place}.`
  vacated(who: Text, place: Text) | `{who} left {place} without a delegate.`
  replaced(who: Text, place: Text, delegate: Text, last: Text) | `{who} made {delegate}, another account, the delegate of {place} in place of {last}.`
  unseated(who: Text, place: Text, delegate: Text) | `{who} removed {delegate}, and left {place} without a delegate.`
  disabled(who: Text, place: Text, delegate: Text) | `{who} disabled the account of {delegate}, the delegate of {place}.`
  enabled(who: Text, place: Text, delegate: Text) | `{who} enabled the account of {delegate}, the delegate of {place}.`
  ranked(who: Text, place: Text)  | `{who} sent the ranking of {place}.`
  published(who: Text)            | `{who} published the results.`
}

Say is translated
