// How much each theme is in demand. It's counted from published results alone, since a change in
// the counts of sealed rankings would show what the latest sender had chosen.
import ../share/formula { Results }
import ../share/ranking { Ranking }
import ./state { State }

// How many districts ranked a theme, and how many of those put it first.
pub data Tally { ranked: Int, first: Int }

pub data Demand {
  year: Int,
  senders: Int,              // How many districts sent a ranking that year.
  themes: Map<Text, Tally>,  // By theme id, for the themes that were on offer that year.
}

// This goes by the newest year, up to the budget's own, that was published with any rankings.
pub fn for_budget(db: State, budget_year: Int) -> Demand? {
  year =
    try db.publications.all().keys().last_where(it => it <= budget_year and has_rankings(db, it))
  db.publications.read(year, published => count(year, published.results))
}

fn has_rankings(db: State, year: Int) -> Bool {
  db.publications.read(year, published => published.results.rankings.size > 0) == true
}

fn count(year: Int, results: Results) -> Demand {
  Demand {
    year,
    senders: results.rankings.size,
    themes: Map.of(results.divisions, it => (it.theme.id, tally(results.rankings, it.theme.id))),
  }
}

fn tally(rankings: Map<Text, Ranking>, theme_id: Str) -> Tally {
  Tally {
    ranked: rankings.count((_, sent) => sent.place_of(theme_id) is not none),
    first: rankings.count((_, sent) => sent.place_of(theme_id) == 1),
  }
}
