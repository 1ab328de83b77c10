// Figures, as the reader's language writes them.
import locale

pub fn money(centavos: Int) -> Text { locale.money_minor(centavos, "BRL") }

pub fn deadline_text(deadline: Moment) -> Text { locale.date_time(deadline, date_style: :long) }

// For the width of a bar, to two decimals.
pub fn percent_of(part: Int, whole: Int) -> F64 {
  if whole == 0 { 0.0 } else { (F64(part) * 10_000.0 / F64(whole)).round() / 100.0 }
}
