import messages

with Intl = messages.English {}

const utc = "2027-03-03T10:00:00.007Z"

fn translated_as(message: Str) -> CallError {
  reply = `{"kind":"invalid","message":"On UTC.","template":{"sentence":"On {time}.","values":[["time","UTC"]]}}`
  CallError { kind: :invalid, message, reply: reply.replace("UTC", utc) }
}

test "a refusal's time is reworded, whatever a translation puts around it" {
  (before, after) = each(("On ", "."), ("(", ")"), ("Em\u{a0}", ", ou depois."), ("", "以降。"))
  local = to_the_second(time.parse(utc) else never)
  expect in_local_time(translated_as("{before}{utc}{after}")).message == "{before}{local}{after}"
}

test "a refusal that has no time stays as it is" {
  reply: Text? = each(none, some("Bad Gateway"), some(`{"kind":"invalid","message":"No."}`))
  refusal = CallError { kind: :invalid, message: "No.", reply }
  expect in_local_time(refusal) == refusal
}
