// A scale's four bands, from grade 1 to grade 4.
import locale
import messages
import /share/plan { Grade }
import /share/scale { Scale }

// `own` is the band to mark as a district's.
pub view ScaleBands(scale: Scale, own: Grade? = none) {
  <ol class="bands">
    for i, band in bands(scale) key i {
      is_own = own == i + 1
      <li aria-current={if is_own { "true" }}>
        <small>
          {say(if is_own { :own_grade(i + 1) } else { :grade(i + 1) })}
        </small>
        <span>{say(band)}</span>
      </li>
    }
  </ol>
}

fn bands(scale: Scale) -> List<Say> {
  first = locale.number(scale.cuts.first)
  second = locale.number(scale.cuts.second)
  third = locale.number(scale.cuts.third)
  match scale.more_need() {
    :higher => [:under(first), :from(first, second), :from(second, third), :or_more(third)]
    :lower => [:over(third), :between(second, third), :between(first, second), :or_less(first)]
  }
}

table Say                        | text: Literal? {
  grade(grade: Int)              | `Grade {grade}`
  own_grade(grade: Int)          | `Grade {grade}: this district`
  under(cut: Text)               | `Under {cut}`
  from(low: Text, high: Text)    | `From {low} to under {high}`
  or_more(cut: Text)             | `{cut} or more`
  over(cut: Text)                | `Over {cut}`
  between(low: Text, high: Text) | `Over {low} and up to {high}`
  or_less(cut: Text)             | `{cut} or less`
}

Say is translated
