// What anyone may read, with no account.
import server/backend { User }
import ../share/plan { Plan }
import ./access
import ./state { State }

pub data Budget { year: Int, plan: Plan }

// The newest year's budget, which is the only one that can be under way.
export query latest(_user: User?, db: State) -> Budget? by anyone {
  describe(db, try db.latest_year())
}

export query of_year(_user: User?, db: State, year: Int) -> Budget by anyone { describe(db, year) }

fn describe(db: State, year: Int) -> Budget {
  round = access.round(db, year)
  Budget { year, plan: round.plan }
}
