// Starting a year's budget, and discarding one that was started by mistake.
import calls { Seen }
import time
import server/backend { Now, Staff, Tx }
import ../share/plan { Plan }
import ./access
import ./delegates
import ./record
import ./round { Round }
import ./seat_changes
import ./state { State }

pub type Year = Int where 2000 <= it <= 2999, "Enter a year such as 2028."

// The year that a new budget is likely to be for.
export query suggest(_: Staff, db: State, now: Now) -> Int {
  (db.latest_year() else time.date(now).year) + 1
}

// The new draft is a copy of the last budget, since most of a city stays the same. The themes'
// figures go stale, so they're left out.
export mutation start(_: Staff, edit db: State, edit tx: Tx, year: Year) {
  if db.year_under_way() is not none {
    fail calls.invalid("Another budget is still under way. Publish that one first.")
  }

  latest = db.latest_year()
  if latest is some(last) and year <= last {
    fail calls.invalid("Choose a year after the last budget's.", field: "year")
  }

  draft = if latest is some(last) { access.round(db, last).plan } else { Plan {} }
  db.rounds.insert(year, Round { plan: draft.without_figures().regraded() })
  record.add(edit db, edit tx, year, :started)
  if latest is some(last) { carry_delegates_over(edit db, edit tx, draft, last, year) }
}

fn carry_delegates_over(edit db: State, edit tx: Tx, draft: Plan, last: Int, year: Int) {
  proved require db.rounds.row(year)?.stage == :grading  // So none of these is a handover.

  for district in draft.districts {
    // No seat is emptied.
    invariant every seat: (Int, Text) {
      db.leavers.row(seat) == (old db).leavers.row(seat)
        and if db.delegates.row(seat) is none { (old db).delegates.row(seat) is none }
    }

    invariant record.has_only_grown(old db, db)

    invariant seat_changes.are_recorded(old db, db, year, draft.districts)

    if db.delegates.get((last, district.id)) is some(id) and delegates.may_serve(tx, id) {
      seat_changes.set_holder(edit db, edit tx, year, district, id)
    }
  }
}

export mutation discard(staff: Staff, edit db: State, edit tx: Tx, year: Int, seen: Seen<Plan>) {
  draft = access.plan_to_edit(db, staff, year)
  seen.check_unchanged(draft)
  dismiss_delegates(edit db, edit tx, draft, year)
  db.rounds.remove(year)
  record.add(edit db, edit tx, year, :discarded)
}

fn dismiss_delegates(edit db: State, edit tx: Tx, draft: Plan, year: Int) {
  proved require db.rounds.row(year)?.stage == :grading  // So none of these is a handover.

  for done, district in draft.districts {
    invariant every i in 0..done { db.delegates.row((year, draft.districts[i].id)) is none }
    invariant every seat: (Int, Text) {
      if db.delegates.row(seat) == (old db).delegates.row(seat) {
        db.leavers.row(seat) == (old db).leavers.row(seat)
      } else {
        db.delegates.row(seat) is none and db.leavers.row(seat) == (old db).last_holder(seat)
      }
    }

    invariant record.has_only_grown(old db, db)

    invariant seat_changes.are_recorded(old db, db, year, draft.districts)

    seat_changes.set_holder(edit db, edit tx, year, district, none)
  }
}
