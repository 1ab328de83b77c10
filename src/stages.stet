// How a coordinator moves a year's budget from one stage to the next.
import calls { Seen }
import server/backend { Staff, Tx }
import server/store
import ../share/formula { Results }
import ../share/plan { Plan }
import ./access
import ./handovers
import ./record
import ./round { Round }
import ./state { Publication, State }

// This locks the plan that the coordinator saw, and not one that someone has changed since.
export mutation lock(staff: Staff, edit db: State, edit tx: Tx, year: Int, seen: Seen<Plan>) {
  draft = access.plan_to_edit(db, staff, year)
  seen.check_unchanged(draft)
  if not draft.is_ready() {
    fail calls.invalid("To lock the grades, add a theme and a district, and enter every grade.")
  }

  db.rounds.put(year, Round { stage: :locked, plan: draft })
  record.add(edit db, edit tx, year, :locked)
}

export mutation unlock(_: Staff, edit db: State, edit tx: Tx, year: Int) {
  saved = access.round(db, year)
  if saved.stage is :grading { fail calls.invalid("The grades aren't locked.") }
  if saved.stage is not :locked {
    fail calls.invalid("Ranking has opened, so the grades are locked for good.")
  }

  db.rounds.put(year, Round { ..saved, stage: :grading })
  record.add(edit db, edit tx, year, :unlocked)
}

const time_to_rank = 72h

export mutation open_ranking(
  _: Staff,
  edit db: State,
  edit tx: Tx,
  year: Int,
  seen: Seen<Plan>,
  deadline: Moment,
) {
  // The rules would hold if every deadline were refused, so this says exactly which are taken.
  claim if (old db).rounds.row(year) is some(was)
      and was.stage is :locked
      and was.plan == seen.value {
    succeeds == (old tx.now + 72h <= deadline <= old tx.now + 24h * 180)
  }

  saved = access.round(db, year)
  if saved.stage is :grading {
    fail calls.invalid("Lock the grades before you open ranking.")
  }

  if saved.stage is not :locked { fail calls.invalid("Ranking has already been opened.") }
  seen.check_unchanged(saved.plan)
  check_deadline(deadline, tx.now)
  if deadline < tx.now + time_to_rank {
    fail calls.invalid("Choose a time that's at least 72 hours from now.", field: "deadline")
  }

  db.rounds.put(year, Round { ..saved, stage: :ranking(deadline) })
  record.add(edit db, edit tx, year, :opened(deadline))
}

export mutation extend(_: Staff, edit db: State, edit tx: Tx, year: Int, deadline: Moment) {
  saved = access.round(db, year)
  :ranking(earlier) = saved.stage else fail calls.invalid("Ranking isn't open.")
  check_deadline(deadline, tx.now)
  if deadline <= earlier {
    fail calls.invalid("Choose a time that's after the current deadline.", field: "deadline")
  }

  db.rounds.put(year, Round { ..saved, stage: :ranking(deadline) })
  record.add(edit db, edit tx, year, :extended(deadline))
}

// A deadline can't be brought forward, so a slip in its year would hold the budget up for good.
fn check_deadline(deadline: Moment, now: Moment) {
  if deadline <= now {
    fail calls.invalid("That time has already passed.", field: "deadline")
  }

  if deadline > now + 24h * 180 {
    fail calls.invalid("Choose a time within the next 180 days.", field: "deadline")
  }
}

// The results are saved, so that no later change to the formula can rewrite them.
export mutation publish(_: Staff, edit db: State, edit tx: Tx, year: Int) {
  // This is the only way out of ranking, so it mustn't refuse a budget that's due.
  claim succeeds == (is_due(old db, year, old tx.now) and has_waited(old db, year, old tx.now))
  claim if succeeds {
    db.rounds.row(year)?.stage == :published and db.publications.row(year) is not none
  }

  // The panics that are left are the store's own. `State.is_valid` says that this year has no
  // results yet, so a key is only taken if the store gives out the same id twice.
  claim never panics except [
    store.panic_key_is_taken,
    store.panic_too_many_rows,
    store.panic_key_has_wrong_type,
  ]
  claim terminates

  saved = access.round(db, year)
  if saved.stage is :published {
    fail calls.invalid("The results have already been published.")
  }

  :ranking(deadline) = saved.stage else fail calls.invalid("Ranking hasn't opened yet.")
  if handovers.wait_end(db, year) is some(end) and tx.now < end {
    fail calls.invalid(`After a handover, results can't be published until {time}.`)
      .with_value("time", "{end}")
      .with_code("handover_wait")
  }

  is_anyone_awaited = saved.plan.districts.any(it => not db.rankings.has((year, it.id)))
  if tx.now < deadline and is_anyone_awaited {
    fail calls.invalid("Wait for the deadline, or until every district has sent its ranking.")
  }

  db.rounds.put(year, Round { ..saved, stage: :published })
  results = Results(saved.plan, access.published_rankings(db, year))
  db.publications.insert(year, Publication { results, at: tx.now })
  record.add(edit db, edit tx, year, :published)
}

spec fn is_due(db: State, year: Int, now: Moment) -> Bool {
  db.rounds.row(year) is some(saved)
    and saved.stage is :ranking(deadline)
    and (now >= deadline or every district in saved.plan.districts {
      db.rankings.row((year, district.id)) is not none
    })
}

spec fn has_waited(db: State, year: Int, now: Moment) -> Bool {
  every key: (Int, Text) {
    if key.0 == year and handovers.is_handover(db, key) and db.record.row(key) is some(entry) {
      now >= entry.at + 72h
    }
  }
}
