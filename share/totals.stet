// Proves that a whole year's money adds up. None of this is compiled.
part of formula

// The districts' totals come to exactly the pots of the themes that someone ranked. Every saved
// result has passed the audit, and `Results.total_for` gives `paid_from_all`.
pub proof fn totals_add_up(results: Results, plan: Plan) {
  require audit.passes(results, plan), are_distinct(plan.districts)
  claim every division in results.divisions { division.has_no_repeats() }
  claim plan.districts.sum(it => paid_from_all(results.divisions, it.id))
    == plan.themes.sum(theme => pot_if_ranked(theme, plan.districts, results.rankings))

  prove every division in results.divisions {
    division.has_no_repeats()
      and plan.districts.sum(it => paid_to(division.shares, it.id))
        == pot_if_ranked(division.theme, plan.districts, results.rankings)
  } by {
    pot_is_paid_out(division, plan.districts, results.rankings)
  }

  sum_by_district_or_by_pot(results.divisions, plan.districts)
}

spec fn are_distinct(districts: [District]) -> Bool {
  every i, a in districts {
    every j, b in districts { i == j or a.id != b.id }
  }
}

spec fn Division.has_no_repeats(self) -> Bool {
  every i, a in @shares {
    every j, b in @shares { i == j or a.score.district_id != b.score.district_id }
  }
}

spec fn paid_to(shares: [Share], district_id: Str) -> Int {
  shares.sum(share => if share.score.district_id == district_id { share.part.amount() } else { 0 })
}

spec fn paid_from_all(divisions: [Division], district_id: Str) -> Int {
  divisions.sum(division => paid_to(division.shares, district_id))
}

spec fn pot_if_ranked(theme: Theme, districts: [District], sent: Map<Text, Ranking>) -> Int {
  if any district in districts { has_ranked(sent, district.id, theme.id) } {
    theme.pot.units
  } else {
    0
  }
}

proof fn pot_is_paid_out(division: Division, districts: [District], sent: Map<Text, Ranking>) {
  require audit.is_right(division, districts, sent), are_distinct(districts)
  claim division.has_no_repeats()
  claim districts.sum(it => paid_to(division.shares, it.id))
    == pot_if_ranked(division.theme, districts, sent)

  shares_reach_districts(division.shares, districts)
}

proof fn shares_reach_districts(shares: [Share], districts: [District]) {
  require are_distinct(districts)
  require every share in shares {
    any district in districts { district.id == share.score.district_id }
  }

  claim districts.sum(it => paid_to(shares, it.id)) == shares.sum(share => share.part.amount())
}

proof fn sum_by_district_or_by_pot(divisions: [Division], districts: [District]) {
  claim districts.sum(it => paid_from_all(divisions, it.id))
    == divisions.sum(division => districts.sum(it => paid_to(division.shares, it.id)))
}
