// No change can save these rows, since `State.rules` stops it first. But a backup or another
// release could have them, so the invariants have to notice them at a start, when `before` is
// empty.
import ./test_helpers/sample_state { rank, sample }

test "a start refuses a seat that has no district" {
  var db = sample(:grading)
  expect seats_are_in_plans(State {}, db)
  db.delegates.put(each((2028, "atlantis"), (2027, "ilhas")), "davi")
  expect not seats_are_in_plans(State {}, db)
}

test "a start refuses a ranking that's out of place" {
  var db = sample(:ranking(Moment.epoch()))
  rank(edit db, "ilhas")
  expect rankings_are_in_plans(State {}, db)
  match each("no such district", "another's", "too early") {
    "no such district" => rank(edit db, "atlantis")
    "another's" => db.rankings.put((2028, "centro"), db.rankings.get((2028, "ilhas")) else never)
    else => _ = db.rounds.update(2028, it => { it.stage = :locked })
  }

  expect not rankings_are_in_plans(State {}, db)
}
