// Who may do what, and when. Queries and mutations get their rows from these functions. One that
// takes a `Staff` can only be called for a coordinator.
import calls
import server/backend { Staff, Tx, User }
import server/private_rows
import ../share/plan { District, Plan }
import ../share/ranking { Ranking }
import ./record
import ./roles
import ./round { Round }
import ./state { State }

// Anyone may read a budget.
pub fn round(db: State, year: Int) -> Round {
  db.rounds.get(year) else fail calls.not_found("There's no budget for that year.")
}

pub fn plan_to_edit(db: State, _: Staff, year: Int) -> Plan {
  found = round(db, year)
  if found.stage is not :grading {
    fail calls.invalid("The grades are locked, so districts, themes, pots and grades can't change.")
  }

  found.plan
}

// A delegate can be replaced even while ranking is open, as when one falls ill.
pub fn district_to_appoint_for(db: State, _: Staff, year: Int, district_id: Str) -> District {
  found = round(db, year)
  if found.stage is :published {
    fail calls.invalid("That budget has been published, and can't change.")
  }

  found.plan.district(district_id) else fail calls.not_found("That district has been removed.")
}

// Returns what there is to choose from, if the caller may change this district's ranking now.
pub fn plan_to_rank(db: State, tx: Tx, year: Int, district_id: Str) -> Plan {
  // The rules would hold if every ranking were refused, so this says exactly when one is let in.
  claim succeeds
    == (db.delegates.get((year, district_id)) == tx.user_id
      and not roles.coordinates(tx.role)
      and db.rounds.get(year)?.stage is some(:ranking(closing))
      and tx.now < closing)

  // `rankings.save` would panic otherwise.
  claim if succeeds and db.is_valid() { result.district(district_id) is not none }

  if roles.coordinates(tx.role) or db.delegates.get((year, district_id)) != tx.user_id {
    fail calls.forbidden("Only a district's own delegate can change its ranking.")
  }

  found = round(db, year)
  match found.stage {
    :ranking(deadline) if tx.now < deadline => found.plan
    :ranking(_) => fail calls.invalid("The deadline has passed, so the ranking can't change.")
    :published => fail calls.invalid("That budget has been published, and can't change.")
    :grading | :locked => fail calls.invalid("Ranking hasn't opened yet.")
  }
}

// Holding the seat isn't enough while it's sealed, since a coordinator can seat anyone.
pub fn own_ranking(db: State, user: User, year: Int, district_id: Str) -> Ranking? {
  spec may_read = db.delegates.get((year, district_id)) == user.id
    and (db.rounds.get(year)?.stage == :published or is_sender(db, year, district_id, user.id))
  claim if result is not none { may_read }
  claim if db.is_valid() and may_read { result == sent_ranking(db, year, district_id) }

  if db.delegates.get((year, district_id)) != user.id { return none }
  is_sealed = db.rounds.get(year)?.stage != :published
  if is_sealed and record.last_send(db, year, district_id)?.author_id != user.id { return none }
  sealed = try db.rankings.get((year, district_id))
  sealed.read(private_rows.read_as(district_id))?.ranking
}

spec fn is_sender(db: State, year: Int, district_id: Str, person_id: Str) -> Bool {
  db.rounds.get(year)?.plan.district(district_id) is some(district) and any id: Text {
    record.is_last_send(db, year, district.name, id)
      and db.record.row((year, id))?.author_id == person_id
  }
}

// Anyone may read a year's rankings once it's published. They're by district id.
pub fn published_rankings(db: State, year: Int) -> Map<Text, Ranking> {
  claim result.size == 0 or db.rounds.get(year)?.stage == :published

  // Each district has just what it sent that year, and none is left out.
  claim if db.rounds.get(year)?.stage == :published {
    every id: Text {
      result.has(id) == db.rankings.has((year, id)) and result.get(id) == sent_ranking(db, year, id)
    }
  }

  var opened = Map<Text, Ranking>()
  if db.rounds.get(year)?.stage != :published { return opened }
  keys = db.rankings.all().under(year).keys()
  for done, key in keys {
    invariant every id: Text {
      opened.has(id) == keys[..done].has((year, id))
        and if opened.has(id) { opened.get(id) == sent_ranking(db, year, id) }
    }

    sealed = db.rankings.get(key) else panic("it was just listed")
    sent = sealed.read(private_rows.read_as(sealed.owner)) else panic("its owner can read it")
    opened[key.1] = sent.ranking
  }

  opened
}

spec fn sent_ranking(db: State, year: Int, district_id: Str) -> Ranking? {
  sealed = try db.rankings.row((year, district_id))
  sealed.read(private_rows.read_as(sealed.owner))?.ranking
}
