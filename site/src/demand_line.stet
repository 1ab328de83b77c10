// One line on how much a theme is in demand, which reads the same wherever it's shown.
import messages
import /src/demand { Demand }

pub fn demand_line(demand: Demand, theme_id: Str) -> Text {
  year = "{demand.year}"
  say(match demand.themes.get(theme_id) {
    none => :not_on_offer(year)
    some(tally) if tally.ranked == 0 => :unranked(year, demand.senders)
    some(tally) => :ranked(year, tally.ranked, demand.senders, tally.first)
  })
}

table Say                            | text: Literal? {
  ranked(year: Text, count: Int, senders: Int, first: Int) | `In {year}, ranked by {count} of {senders, plural, one {# district} other {# districts}}, and put first by {first, plural, =0 {none} other {#}}.`
  unranked(year: Text, senders: Int) | `In {year}, ranked by none of {senders, plural, one {# district} other {# districts}}.`
  not_on_offer(year: Text)           | `Not on offer in {year}.`
}

Say is translated
