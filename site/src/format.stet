// Figures, as the reader's language writes them.
import calls { CallError, RefusalBody }
import json
import locale
import time

pub fn money(centavos: Int) -> Text { locale.money_minor(centavos, "BRL") }

// A date and a time, in the device's zone.
pub fn to_the_minute(moment: Moment) -> Text { locale.date_time(moment, date_style: :long) }

// For a time that someone has to wait for, which can be part of the way through a minute.
pub fn to_the_second(moment: Moment) -> Text {
  locale.date_time(moment, date_style: :long, time_style: :medium)
}

// The server doesn't know the device's time zone, so it fills a refusal's `{time}` in UTC. Its
// reply also has that value by itself, so a translation can put any words or marks around it.
pub fn in_local_time(refusal: CallError) -> CallError {
  utc = value_sent(refusal, "time") else return refusal
  moment = time.parse(utc) else return refusal
  CallError { ..refusal, message: refusal.message.replace(utc, to_the_second(moment)) }
}

// What the server gave to `with_value`. By now the refusal's own `template` has been dropped.
fn value_sent(refusal: CallError, name: Str) -> Text? {
  body = try json.try_decode<RefusalBody>(try refusal.reply)
  body.template?.values.first_where(it => it.0 == name)?.1
}

// For the width of a bar, to two decimals.
pub fn percent_of(part: Int, whole: Int) -> F64 {
  if whole == 0 { 0.0 } else { (F64(part) * 10_000.0 / F64(whole)).round() / 100.0 }
}
