// These tests break each rule in `State.rules` on purpose. The mutations never do, so nothing else
// would notice if a rule were weakened or removed.

// Returns the rule that stops this edit, if any does. Carla is a coordinator, and nobody else is.
fn broken_rule(before: State, user_id: Str, make_edit: fn(edit State)) -> Text? {
  role: Role = if user_id == "carla" { :coordinator } else { :delegate }
  var after = copy before, tx = saved_state.fake_tx(user_id, Moment.epoch(), role.rank())
  make_edit(edit after)
  saved_state.run_rules(before, after, edit tx)
  tx.broken_rule.map(rule => "{rule.text()}")
}

test "only a coordinator can set someone else's name" {
  expect broken_rule(State {}, each("ana", "carla"), db => db.names.put("ana", "Ana")) is none
  expect broken_rule(State {}, "bia", db => db.names.put("ana", "Ana"))
    == "only a coordinator can set someone else's name"
}

test "only a coordinator changes a budget" {
  expect broken_rule(State {}, "carla", db => db.rounds.put(2028, Round {})) is none
  expect broken_rule(State {}, "ana", db => db.rounds.put(2028, Round {}))
    == "only a coordinator changes a budget"
}

test "nobody makes themselves a delegate" {
  expect broken_rule(State {}, "ana", db => db.delegates.put((2028, "ilhas"), "ana"))
    == "only a coordinator changes a budget"
}
