// How much each theme is in demand. It's counted from published results alone, since a change in
// the counts of sealed rankings would show what the latest sender had chosen.
import ../share/formula { Results }
import ../share/ranking { Ranking }
import ./state { State }

// How many districts ranked a theme, and how many of those put it first.
pub data Tally { ranked: Int, first: Int }

pub data Demand {
  year: Int,
  senders: Int,              // How many districts sent a ranking that year.
  themes: Map<Text, Tally>,  // By theme id, for the themes that were on offer that year.
}

// This goes by the newest year, up to the budget's own, that was published with any rankings.
pub fn for_budget(db: State, budget_year: Int) -> Demand? {
  claim (result is none) == every other: Int { not is_countable(db, other, budget_year) }
  claim if result is some(demand) {
    is_countable(db, demand.year, budget_year) and every other: Int {
      if is_countable(db, other, budget_year) { other <= demand.year }
    }
  }

  claim if result is some(demand) {
    db.publications.row(demand.year) is some(published) and demand.is_exact(published.results)
  }

  // Nothing is told about a year whose rankings are still sealed.
  claim if db.is_valid() and result is some(demand) {
    db.rounds.row(demand.year)?.stage == :published
  }

  // No line says that more districts ranked a theme than sent a ranking, or "of 0".
  claim if result is some(demand) {
    demand.senders > 0
      and every _, it in demand.themes { 0 <= it.first <= it.ranked <= demand.senders }
  }

  year =
    try db.publications.all().keys().last_where(it => it <= budget_year and has_rankings(db, it))
  db.publications.read(year, published => count(year, published.results))
}

fn has_rankings(db: State, year: Int) -> Bool {
  db.publications.read(year, published => published.results.rankings.size > 0) == true
}

fn count(year: Int, results: Results) -> Demand {
  Demand {
    year,
    senders: results.rankings.size,
    themes: Map.of(results.divisions, it => (it.theme.id, tally(results.rankings, it.theme.id))),
  }
}

fn tally(rankings: Map<Text, Ranking>, theme_id: Str) -> Tally {
  Tally {
    ranked: rankings.count((_, sent) => sent.place_of(theme_id) is not none),
    first: rankings.count((_, sent) => sent.place_of(theme_id) == 1),
  }
}

spec fn is_countable(db: State, year: Int, budget_year: Int) -> Bool {
  year <= budget_year
    and db.publications.row(year) is some(published)
    and published.results.rankings.size > 0
}

spec fn Demand.is_exact(self, results: Results) -> Bool {
  @senders == results.rankings.size
    and every id: Text {
      @themes.has(id) == any division in results.divisions { division.theme.id == id }
    }
    and every id, it in @themes {
      it.ranked == results.rankings.count((_, sent) => sent.priorities.has(id))
        and it.first == results.rankings.count((_, sent) => sent.priorities[0] == id)
    }
}
