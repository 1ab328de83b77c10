// The published formula, which turns rankings and grades into money.
part totals

import ./apportion { Part, Points }
import ./audit
import ./plan { District, Grade, Plan, Theme }
import ./ranking { Place, Ranking, ranking_points }

// What one district has for one theme that it ranked.
pub data Score { district_id: Text, place: Place, population: Grade, shortage: Grade }

pub fn Score.points(self) -> Points {
  claim result == (5 - @place) + @population + @shortage

  ranking_points(@place) + @population + @shortage
}

// This is none if a grade is missing, which can't happen once they're locked.
pub fn score(district: District, theme_id: Str, place: Place) -> Score? {
  Score {
    district_id: district.id,
    place,
    population: try district.population,
    shortage: try district.shortages.get(theme_id),
  }
}

pub data Share { score: Score, part: Part }

// One pot, divided. It has no shares if nobody ranked its theme.
pub data Division { theme: Theme, shares: List<Share> }

pub fn Division.total_points(self) -> Int { @shares.sum(share => Int(share.part.points)) }
pub fn Division.leftover(self) -> Int { @shares.count(share => share.part.gets_leftover) }

pub fn Division.share_of(self, district_id: Str) -> Share? {
  @shares.first_where(share => share.score.district_id == district_id)
}

// `rankings` is by district id.
pub fn divide(theme: Theme, districts: [District], rankings: Map<Text, Ranking>) -> Division {
  proved require every district in districts {
    district.population is not none and district.shortages.has(theme.id)
  }

  spec entrants = districts.filter(it => has_ranked(rankings, it.id, theme.id))
  claim never panics
  claim terminates

  // The districts that ranked the theme each have a share, and no others do.
  claim result.theme == theme and result.shares.size == entrants.size

  // Each share goes by its own district's place for this theme, and by its own two grades.
  claim every i, share in result.shares {
    share.score.is_of(entrants[i], theme.id, rankings) and share.part.points == share.score.points()
  }

  // The whole pot is paid out, unless nobody ranked the theme.
  claim result.shares.is_empty()
    or result.shares.map(share => share.part).sum(part => part.amount()) == theme.pot.units

  // The parts are `apportion`'s, so all that it claims holds for them.
  claim result.shares.map(share => share.part)
    == apportion.apportion(theme.pot.units, result.shares.map(share => share.score.points()))

  ranked = districts.filter(it => has_ranked(rankings, it.id, theme.id))
  scores = ranked.map(district => ranked_score(district, theme.id, rankings))
  parts = apportion.apportion(theme.pot.units, scores.map(it => it.points()))
  shares = List.filled_by(scores.size, i => Share { score: scores[i], part: parts[i] })
  prove shares.map(share => share.part) == parts
  prove shares.map(share => share.score.points()) == scores.map(it => it.points())
  Division { theme, shares }
}

fn has_ranked(rankings: Map<Text, Ranking>, district_id: Str, theme_id: Str) -> Bool {
  claim result
    == (rankings.get(district_id) is some(sent) and any id in sent.priorities { id == theme_id })

  rankings.get(district_id)?.place_of(theme_id) is not none
}

fn ranked_score(district: District, theme_id: Str, rankings: Map<Text, Ranking>) -> Score {
  place = rankings.get(district.id)?.place_of(theme_id) else panic("it ranked this theme")
  score(district, theme_id, place) else panic("locked grades are complete")
}

spec fn Score.is_of(self, district: District, theme_id: Str, rankings: Map<Text, Ranking>) -> Bool {
  @district_id == district.id
    and rankings.get(district.id) is some(sent)
    and sent.priorities.get(@place - 1) == theme_id
    and district.population == @population
    and district.shortages.get(theme_id) == @shortage
}

// A year's outcome: what each assembly asked for, by district id, and how each pot was divided.
pub data Results { rankings: Map<Text, Ranking>, divisions: List<Division> }

pub fn Results.new(locked: Plan, rankings: Map<Text, Ranking>) -> Results {
  proved require locked.is_ready()

  // Publishing is the only way out of ranking, so this always has to give an answer.
  claim never panics
  claim terminates

  // Every theme's pot is divided, among all of the plan's districts, and by these rankings.
  claim identical(result.rankings, rankings) and result.divisions.size == locked.themes.size
  claim every i, theme in locked.themes {
    result.divisions[i] == divide(theme, locked.districts, rankings)
  }

  // The server saves only results that pass the audit, and these always do.
  claim audit.passes(result, locked)

  prove every theme in locked.themes {
    audit.is_right(divide(theme, locked.districts, rankings), locked.districts, rankings)
  } by {
    audit.division_passes(theme, locked.districts, rankings)
  }

  Results { rankings, divisions: locked.themes.map(it => divide(it, locked.districts, rankings)) }
}

pub fn Results.division_of(self, theme_id: Str) -> Division? {
  @divisions.first_where(division => division.theme.id == theme_id)
}

// In centavos.
pub fn Results.total_for(self, district_id: Str) -> Int {
  claim if every division in @divisions { division.has_no_repeats() } {
    result == paid_from_all(@divisions, district_id)
  }

  @divisions.sum(division => division.share_of(district_id)?.part.amount() else 0)
}
