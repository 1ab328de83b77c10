// Numbers as a Brazilian spreadsheet has them: a comma for decimals, and dots between thousands.
import ../share/plan { Residents }
import ../share/scale { Figure, Quantity }

// This leaves out the dots, and any zeros that end the decimals.
pub fn figure_text(figure: Figure) -> Text {
  (whole, hundredths) = (figure.units / 100, figure.units % 100)
  if hundredths == 0 { return "{whole}" }
  if hundredths % 10 == 0 {
    "{whole},{hundredths / 10}"
  } else {
    "{whole},{hundredths.zero_pad(2)}"
  }
}

pub fn read_figure(cell: Str) -> Figure? {
  (whole, hundredths) = try read(cell)
  Figure.of(Quantity.units(try (try whole.checked_mul(100)).checked_add(hundredths)))
}

pub fn read_residents(cell: Str) -> Residents? {
  (whole, hundredths) = try read(cell)
  if hundredths == 0 { Residents.of(whole) } else { none }
}

// Returns the whole part and the hundredths. A third decimal is refused even if it's 0, since
// whoever wrote 1,500 probably meant fifteen hundred.
fn read(cell: Str) -> (Int, Int)? {
  (before, after) = cell.cut(',')
  decimals = after else "00"
  if decimals.size > 2 or not has_dots_in_place(before) { return none }
  fraction = try decimals.parse_digits(10)
  (
    try before.replace(".", "").parse_digits(10),
    if decimals.size == 1 { fraction * 10 } else { fraction },
  )
}

// Nobody writes five hundred as 0.500, so that dot was meant for decimals.
fn has_dots_in_place(whole: Str) -> Bool {
  (first, some(rest)) = whole.cut('.') else return true
  1 <= first.size <= 3
    and not first.starts_with("0")
    and rest.split('.').list().all(it => it.size == 3)
}
