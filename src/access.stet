// Who may do what, and when. Queries and mutations get their rows from these functions. One that
// takes a `Staff` can only be called for a coordinator.
import calls
import server/backend { Staff }
import ../share/plan { District, Plan }
import ./round { Round }
import ./state { State }

// Anyone may read a budget.
pub fn round(db: State, year: Int) -> Round {
  db.rounds.get(year) else fail calls.not_found("There's no budget for that year.")
}

pub fn plan_to_edit(db: State, _: Staff, year: Int) -> Plan {
  found = round(db, year)
  if found.stage is not :grading {
    fail calls.invalid("The grades are locked, so districts, themes, pots and grades can't change.")
  }

  found.plan
}

// A delegate can be replaced even while ranking is open, as when one falls ill.
pub fn district_to_appoint_for(db: State, _: Staff, year: Int, district_id: Str) -> District {
  found = round(db, year)
  if found.stage is :published {
    fail calls.invalid("That budget has been published, and can't change.")
  }

  found.plan.district(district_id) else fail calls.not_found("That district has been removed.")
}
