// Figures, as the reader's language writes them.
import calls { CallError }
import locale
import time

pub fn money(centavos: Int) -> Text { locale.money_minor(centavos, "BRL") }

// A date and a time, in the device's zone.
pub fn to_the_minute(moment: Moment) -> Text { locale.date_time(moment, date_style: :long) }

// For a time that someone has to wait for, which can be part of the way through a minute.
pub fn to_the_second(moment: Moment) -> Text {
  locale.date_time(moment, date_style: :long, time_style: :medium)
}

// The server doesn't know the device's time zone, so a refusal that names a time gives it in UTC.
pub fn in_local_time(refusal: CallError) -> CallError {
  for word in refusal.message.split(' ') {
    utc = word.strip_suffix(".") else word
    end = time.parse(utc) else continue
    return CallError { ..refusal, message: refusal.message.replace(utc, to_the_second(end)) }
  }

  refusal
}

// For the width of a bar, to two decimals.
pub fn percent_of(part: Int, whole: Int) -> F64 {
  if whole == 0 { 0.0 } else { (F64(part) * 10_000.0 / F64(whole)).round() / 100.0 }
}
