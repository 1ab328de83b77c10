// No change can save these rows, since `State.rules` stops it first. But a backup or another
// release could have them, so the invariants have to notice them at a start, when `before` is
// empty.
import ./handovers
import ./record { Event }
import ./rules { rank, sample }

test "a start refuses a seat that has no district" {
  var db = sample(:grading)
  expect seats_are_in_plans(State {}, db)
  db.delegates.put(each((2028, "atlantis"), (2027, "ilhas")), "davi")
  expect not seats_are_in_plans(State {}, db)
}

test "a start refuses a ranking that's out of place" {
  var db = sample(:ranking(Moment.epoch()))
  rank(edit db, "ilhas")
  expect rankings_are_in_plans(State {}, db)
  match each("no such district", "another's", "too early") {
    "no such district" => rank(edit db, "atlantis")
    "another's" => db.rankings.put((2028, "centro"), db.rankings.get((2028, "ilhas")) else never)
    else => _ = db.rounds.update(2028, it => { it.stage = :locked })
  }

  expect not rankings_are_in_plans(State {}, db)
}

// ## Rows that an earlier release saved

// Ana and Davi are both called Ana. Each event is a minute after the last, and only Ana sends. The
// entries' ids sort after the districts'.
pub fn with_old_record(events: [Event]) -> State {
  var db = sample(:ranking(Moment.epoch() + 240h))
  for (id, name) in [("ana", "Ana"), ("davi", "Ana"), ("bia", "Bia")] { db.names.put(id, name) }
  for i, event in events {
    (author_id, author) = if event is :ranked(_) { ("ana", "Ana") } else { ("carla", "Carla") }
    entry = Entry { at: Moment.epoch() + 1m * i, author_id, author, event }
    db.record.insert((2028, "later {i.zero_pad(4)}"), entry)
  }

  db
}

test "a handover that an earlier release recorded holds up the results, counting from the opening" {
  change: Event =
    each(Event.appointed("Ilhas", "Ana"), Event.vacated("Ilhas"), Event.disabled("Ilhas", "Ana"))
  (opened, enabled): (Event, Event) = (:opened(Moment.epoch() + 240h), :enabled("Ilhas", "Ana"))
  expect handovers.wait_end(with_old_record([change, opened, enabled]), 2028) is none

  (db, end) = (with_old_record([opened, change, change, enabled]), Moment.epoch() + 2m + 72h)
  expect handovers.wait_end(db, 2028) == end and handovers.held_until(db, 2028, end - 1ms) == end
  expect handovers.held_until(db, 2028, end) is none
}
