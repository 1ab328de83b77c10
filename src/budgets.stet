// What anyone may read, with no account.
import server/backend { User }
import ./state { State }

pub data Budget { year: Int }

// The newest year's budget, which is the only one that can be under way.
export query latest(_user: User?, db: State) -> Budget? by anyone {
  Budget { year: try db.rounds.all().keys().last() }
}
