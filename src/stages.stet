// How a coordinator moves a year's budget from one stage to the next.
import calls
import time
import server/backend { Now, Staff }
import ./state { Round, State }

pub type Year = Int where 2000 <= it <= 2999, "Enter a year such as 2028."

// The year that a new budget is likely to be for.
export query next_year(_: Staff, db: State, now: Now) -> Int {
  (db.latest_year() else time.date(now).year) + 1
}

export mutation start(_: Staff, edit db: State, year: Year) {
  if db.rounds.size() > 0 {
    fail calls.invalid("Another budget is still under way. Publish that one first.")
  }

  db.rounds.insert(year, Round {})
}
