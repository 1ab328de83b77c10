// Starting a year's budget, and discarding one that was started by mistake.
import calls { Seen }
import time
import server/backend { Now, Staff, Tx }
import ../share/plan { Plan }
import ./access
import ./delegates
import ./record
import ./round { Round }
import ./state { State }

pub type Year = Int where 2000 <= it <= 2999, "Enter a year such as 2028."

// The year that a new budget is likely to be for.
export query suggest(_: Staff, db: State, now: Now) -> Int {
  (db.latest_year() else time.date(now).year) + 1
}

// The new draft is a copy of the last budget, since most of a city stays the same.
export mutation start(_: Staff, edit db: State, edit tx: Tx, year: Year) {
  if db.year_under_way() is not none {
    fail calls.invalid("Another budget is still under way. Publish that one first.")
  }

  var draft = Plan {}
  if db.latest_year() is some(last) {
    if year <= last {
      fail calls.invalid("Choose a year after the last budget's.", field: "year")
    }

    draft = access.round(db, last).plan
    carry_delegates_over(edit db, tx, last, year)
  }

  db.rounds.insert(year, Round { plan: draft })
  record.add(edit db, edit tx, year, :started)
}

fn carry_delegates_over(edit db: State, tx: Tx, last: Int, year: Int) {
  for ((_, district_id), person_id) in db.delegates.all().under(last).to_list() {
    if delegates.may_serve(tx, person_id) { db.delegates.put((year, district_id), person_id) }
  }
}

export mutation discard(staff: Staff, edit db: State, edit tx: Tx, year: Int, seen: Seen<Plan>) {
  seen.check_unchanged(access.plan_to_edit(db, staff, year))
  for key in db.delegates.all().under(year).keys() { db.delegates.remove(key) }
  db.rounds.remove(year)
  record.add(edit db, edit tx, year, :discarded)
}
