// Figures, as the reader's language writes them.
import calls { CallError }
import locale
import time

pub fn money(centavos: Int) -> Text { locale.money_minor(centavos, "BRL") }

pub fn deadline_text(deadline: Moment) -> Text { locale.date_time(deadline, date_style: :long) }

// A wait can end part of the way through a minute, so this has the seconds.
pub fn wait_end_text(end: Moment) -> Text {
  locale.date_time(end, date_style: :long, time_style: :medium)
}

// The server doesn't know the device's time zone, so a refusal that names a time gives it in UTC.
pub fn in_local_time(refusal: CallError) -> CallError {
  for word in refusal.message.split(' ') {
    utc = word.strip_suffix(".") else word
    end = time.parse(utc) else continue
    return CallError { ..refusal, message: refusal.message.replace(utc, wait_end_text(end)) }
  }

  refusal
}

// For the width of a bar, to two decimals.
pub fn percent_of(part: Int, whole: Int) -> F64 {
  if whole == 0 { 0.0 } else { (F64(part) * 10_000.0 / F64(whole)).round() / 100.0 }
}
