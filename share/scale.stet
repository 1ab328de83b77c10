// How a published figure becomes a grade.
import unicode
import ./plan { Grade }

pub type Quantity = Decimal(2)

// A form shows the message that follows each `where`.
pub type Figure = Quantity where 0 <= it <= 1_000_000_000, "Enter a number from 0 to a billion."

pub type Caption = Text
  where not unicode.trim(it).is_empty() and it.char_count() <= 200,
    "Enter from 1 to 200 characters."

pub data Cuts { first: Figure, second: Figure, third: Figure }
  where first < second < third, "Each cut has to be higher than the one before."

pub type Direction = higher | lower

pub data Measure { name: Caption, more_need: Direction = :higher }

// Population's scale has no measure, since its figure is always the number of residents.
pub data Scale { cuts: Cuts, source: Caption, measure: Measure? = none }

pub fn Scale.more_need(self) -> Direction { @measure?.more_need else :higher }

pub fn Scale.grade(self, figure: Figure) -> Grade { @cuts.grade(figure.units, @more_need()) }

// A number of residents has no upper limit, so it may not fit in a Figure.
pub fn Scale.grade_of_residents(self, residents: Int) -> Grade {
  @cuts.grade(i128(residents) * 100, :higher)
}

// The figure is in hundredths.
fn Cuts.grade(self, figure: i128, more_need: Direction) -> Grade {
  (first, second, third) = (@first.units, @second.units, @third.units)
  match more_need {
    :higher => 1 + Int(figure >= first) + Int(figure >= second) + Int(figure >= third)
    :lower => 1 + Int(figure <= first) + Int(figure <= second) + Int(figure <= third)
  }
}

// No district loses by being needier, or larger.
pub proof fn more_need_never_lowers_a_grade(scale: Scale, low: Figure, high: Figure) {
  require low <= high
  claim match scale.more_need() {
    :higher => scale.grade(low) <= scale.grade(high)
    :lower => scale.grade(low) >= scale.grade(high)
  }
}

pub proof fn more_residents_never_lower_a_grade(scale: Scale, few: Int, many: Int) {
  require few <= many
  claim scale.grade_of_residents(few) <= scale.grade_of_residents(many)
}
