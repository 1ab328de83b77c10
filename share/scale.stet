// How a published figure becomes a grade.
import unicode
import ./plan { Grade }

pub type Quantity = Decimal(2)

// A form shows the message that follows each `where`.
pub type Figure = Quantity where 0 <= it <= 1_000_000_000, "Enter a number from 0 to a billion."

pub type Caption = Text
  where not unicode.trim(it).is_empty() and it.char_count() <= 200,
    "Enter from 1 to 200 characters."

pub data Cuts { first: Figure, second: Figure, third: Figure }
  where first < second < third, "Each cut has to be higher than the one before."

pub type Direction = higher | lower

pub data Measure { name: Caption, more_need: Direction = :higher }

// Population's scale has no measure, since its figure is always the number of residents.
pub data Scale { cuts: Cuts, source: Caption, measure: Measure? = none }

pub fn Scale.more_need(self) -> Direction { @measure?.more_need else :higher }

pub fn Scale.grade(self, figure: Figure) -> Grade { @grade_of_hundredths(figure.units) }

// A number of residents has no upper limit, so it may not fit in a Figure.
pub fn Scale.grade_of_residents(self, residents: Int) -> Grade {
  @grade_of_hundredths(i128(residents) * 100)
}

fn Scale.grade_of_hundredths(self, figure: i128) -> Grade {
  (first, second, third) = (@cuts.first.units, @cuts.second.units, @cuts.third.units)
  match @more_need() {
    :higher => 1 + Int(figure >= first) + Int(figure >= second) + Int(figure >= third)
    :lower => 1 + Int(figure <= first) + Int(figure <= second) + Int(figure <= third)
  }
}

// No district loses by being needier, or larger.
pub proof fn more_need_never_lowers_a_grade(scale: Scale, low: Figure, high: Figure) {
  require low <= high
  claim match scale.more_need() {
    :higher => scale.grade(low) <= scale.grade(high)
    :lower => scale.grade(low) >= scale.grade(high)
  }
}

pub proof fn more_residents_never_lower_a_grade(scale: Scale, few: Int, many: Int) {
  require scale.measure is none and few <= many
  claim scale.grade_of_residents(few) <= scale.grade_of_residents(many)
}
