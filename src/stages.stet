// How a coordinator moves a year's budget from one stage to the next.
import calls
import server/backend { Staff }
import ./state { Round, State }

pub type Year = Int where 2000 <= it <= 2999, "Enter a year such as 2028."

export mutation start(_: Staff, edit db: State, year: Year) {
  if db.rounds.size() > 0 {
    fail calls.invalid("Another budget is still under way. Publish that one first.")
  }

  db.rounds.insert(year, Round {})
}
