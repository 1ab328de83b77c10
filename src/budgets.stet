// What anyone may read, with no account.
import server/backend { Now, User }
import ../share/formula { Results }
import ../share/plan { Plan }
import ./access
import ./demand { Demand }
import ./handovers
import ./round { Stage }
import ./state { State }

pub data Budget {
  year: Int,
  stage: Stage,
  is_past_deadline: Bool,
  held_until: Moment?,  // When the wait after a handover ends, while there is one.
  plan: Plan,
  delegates: Map<Text, Text>,  // Their names, by district id.
  have_ranked: List<Text>,     // The ids of the districts that have sent a ranking.
  results: Results?,
  demand: Demand?,
}

// The newest year's budget, which is the only one that can be under way.
export query latest(db: State, now: Now) -> Budget? by anyone {
  describe(db, try db.latest_year(), now)
}

export query of_year(db: State, now: Now, year: Int) -> Budget by anyone { describe(db, year, now) }

export query years(db: State) -> List<Int> by anyone { db.rounds.all().reversed().keys() }

fn describe(db: State, year: Int, now: Moment) -> Budget {
  saved = access.round(db, year)
  Budget {
    year,
    stage: saved.stage,
    is_past_deadline: saved.stage is :ranking(deadline) and now >= deadline,
    held_until: if saved.stage is :ranking(_) { handovers.held_until(db, year, now) } else { none },
    plan: saved.plan,
    delegates: delegate_names(db, year),
    have_ranked: db.rankings.all().under(year).keys().map(key => key.1),
    results: db.publications.get(year)?.results,
    demand: demand.for_budget(db, year),
  }
}

fn delegate_names(db: State, year: Int) -> Map<Text, Text> {
  var names = Map<Text, Text>()
  for row in db.delegates.all().under(year) {
    if db.names.get(row.value()) is some(name) { names[row.key().1] = name }
  }

  names
}
