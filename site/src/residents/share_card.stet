// The three steps from a district's ranking of a theme to its share of that pot.
import messages
import /share/legible { shown }
import /share/apportion { Part }
import /share/formula { Division, Share }
import /src/budgets { Budget }
import ../format { money, percent_of }
import ../points_sum { PointsSum }
import ../theme_label { ThemeLabel }

pub view ShareCard(budget: Budget, division: Division, share: Share) {
  live score = share.score
  live total = division.total_points()

  <article class="card share tint-{division.theme.symbol.name}">
    <div class="row">
      <h3><ThemeLabel theme={division.theme}/></h3>
      <span class="badge">{say(:priority(@score.place))}</span>
      <strong class="amount number end">{money(share.part.amount())}</strong>
    </div>
    <ol>
      <li>
        <h4>{say(:points_title)}</h4>
        <PointsSum score={@score}/>
        <p>{say(:points(@score.place, @score.population, @score.shortage))}</p>
      </li>
      <li>
        <h4>{say(:compare_title)}</h4>
        <PointsBar budget={budget} division={division} district_id={@score.district_id}/>
        <p>
          {say(
            if division.shares.size == 1 {
              :alone
            } else {
              :compare(division.shares.size, @total, share.part.points)
            }
          )}
        </p>
        <a href="/budgets/{budget.year}/themes/{division.theme.id}">
          {say(:see_all(shown(division.theme.name)))}
        </a>
      </li>
      <li>
        <h4>{say(:money_title)}</h4>
        <div class="working">
          "{money(division.theme.pot.units)} × {share.part.points} ÷ {@total} = {money(share.part.rounded_down)}"
        </div>
        <p>{rounding(division, share.part)}</p>
      </li>
    </ol>
  </article>
}

view PointsBar(budget: Budget, division: Division, district_id: Str) {
  <div class="bar" aria-hidden="true">
    for share in division.shares key share.score.district_id {
      <span
        class.own={share.score.district_id == district_id}
        style.width="{percent_of(share.part.points, division.total_points())}%"
        title={budget.plan.district(share.score.district_id).map(it => shown(it.name))}
      >
        "{share.part.points}"
      </span>
    }
  </div>
}

fn rounding(division: Division, part: Part) -> Text {
  if part.remainder == 0 { return say(:exact) }
  rounded = say(:rounded(part.remainder, division.total_points(), division.leftover()))
  "{rounded} {say(leftover_outcome(part.gets_leftover, was_tied(division, part)))}"
}

// Whether another district had the same remainder, and fared differently.
fn was_tied(division: Division, part: Part) -> Bool {
  division.shares.any(
    it => it.part.remainder == part.remainder and it.part.gets_leftover != part.gets_leftover
  )
}

table leftover_outcome(gets_leftover: Bool, is_tied: Bool) -> Say {
  true  | false => :won
  true  | true  => :won_tie
  false | false => :lost
  false | true  => :lost_tie
}

table Say                                   | text: Literal? {
  priority(place: Int)                      | `Priority {place}`
  points_title                              | `1. Count the points`
  points(place: Int, population: Int, shortage: Int) | `The assembly put this {place, plural, =1 {first} =2 {second} =3 {third} other {fourth}}. Out of 4, the district was graded {population} for population and {shortage} for lack of this service.`
  compare_title                             | `2. Compare with the others`
  compare(count: Int, total: Int, own: Int) | `{count} districts ranked this theme, with {total} points between them. This one has {own}.`
  alone                                     | `No other district ranked this theme, so this one gets the whole pot.`
  see_all(theme: Text)                      | `Everyone's points for {theme}`
  money_title                               | `3. Divide the pot`
  exact                                     | `That comes out exactly, with nothing to round.`
  rounded(remainder: Int, total: Int, leftover: Int) | `That's rounded down, with a remainder of {remainder}/{total} of a centavo. The pot had {leftover, plural, one {# centavo} other {# centavos}} left for the largest remainders.`
  won                                       | `This one was large enough, which adds a centavo.`
  lost                                      | `This one wasn't large enough.`
  won_tie                                   | `This one tied with another and came first, by points and then by name, which adds a centavo.`
  lost_tie                                  | `This one tied with another, which came first by points and then by name.`
}

Say is translated
