import server/scenarios
import ./handovers
import ./main { play }
import ./record { Event }
import ./test_helpers/earlier_release { as_saved_earlier, with_old_record }

test "a handover that an earlier release recorded holds up the results, counting from the opening" {
  change: Event =
    each(Event.appointed("Ilhas", "Ana"), Event.vacated("Ilhas"), Event.disabled("Ilhas", "Ana"))
  (opened, enabled): (Event, Event) = (:opened(Moment.epoch() + 240h), :enabled("Ilhas", "Ana"))
  expect handovers.wait_end(with_old_record([change, opened, enabled]), 2028) is none

  (db, end) = (with_old_record([opened, change, change, enabled]), Moment.epoch() + 2m + 72h)
  expect handovers.wait_end(db, 2028) == end and handovers.held_until(db, 2028, end - 1ms) == end
  expect handovers.held_until(db, 2028, end) is none
}

fn last_holder_after(events: [Event]) -> Holder? {
  var db = with_old_record(events)
  db.delegates.clear()
  settle(edit db)
  db.last_holder((2028, "ilhas"))
}

test "the last holder of a seat that was emptied without a trace is found in the record" {
  (ana, bia, emptied): (Event, Event, Event) =
    (:appointed("Ilhas", "Ana"), :appointed("Ilhas", "Bia"), :vacated("Ilhas"))
  expect last_holder_after([:appointed("Centro", "Bia"), :vacated("Centro")]) is none
  expect last_holder_after([ana, bia, emptied]) == Holder { id: "bia", name: "Bia" }
  expect last_holder_after([ana, :ranked("Ilhas"), emptied]) == Holder { id: "ana", name: "Ana" }
  expect last_holder_after([ana, :ranked("Ilhas"), ana, emptied])
    == Holder { id: none, name: "Ana" }

  // This Ilhas was never emptied, so it has been renamed, and another district has its name.
  expect last_holder_after([ana]) is none
}

// Bia was seated for a district named Ilhas, and removed.
fn after_bia_left() -> State {
  var db = with_old_record([:appointed("Ilhas", "Bia"), :vacated("Ilhas")])
  db.delegates.clear()
  db
}

test "a district that was added after those entries doesn't get that last holder" {
  var db = after_bia_left()
  _ = db.rounds.update(2028, it => { it.plan.districts[1].id = "newest" })
  settle(edit db)
  expect db.last_holder((2028, "newest")) is none
}

test "nor does one that took the name of a district whose last holder was saved" {
  var db = after_bia_left()
  db.leavers.put((2028, "centro"), Holder { id: "bia", name: "Bia" })
  settle(edit db)
  expect db.last_holder((2028, "ilhas")) is none
}

test "a last holder who was saved accounts for a later entry, and not for this one too" {
  var db = with_old_record([
    :appointed("Ilhas", "Bia"), :vacated("Ilhas"), :appointed("Centro", "Ana"), :vacated("Centro"),
  ])
  db.delegates.clear()
  db.leavers.put((2028, "centro"), Holder { id: "ana", name: "Ana" })
  settle(edit db)
  expect db.last_holder((2028, "ilhas")) == Holder { id: "bia", name: "Bia" }
}

test "a last holder who was found stays with the district, whatever it's called afterwards" {
  var db = after_bia_left()
  settle(edit db)
  _ = db.rounds.update(2028, it => {
    (it.plan.districts[0].name, it.plan.districts[1].name) = ("Ilhas", "Sul")
  })

  settle(edit db)
  expect db.last_holder((2028, "ilhas")) == Holder { id: "bia", name: "Bia" }
  expect db.last_holder((2028, "centro")) is none
}

test "a start settles the seats" with scenarios {
  play(() => as_saved_earlier(db => { expect db.has_settled_old_seats }))
}
