// Checks a year's results and grades against the rules in NOTES.md, as an auditor would. It mustn't
// call the formula, the grading or their helpers, or it would agree with a slip in them.
import ./apportion { Centavos, Part, Points }
import ./formula { Division, Results, Share }
import ./plan { District, Grade, Plan, Theme }
import ./ranking { Ranking }
import ./scale { Cuts, Scale }

pub fn passes(results: Results, plan: Plan) -> Bool {
  claim never panics
  claim terminates

  if results.divisions.size != plan.themes.size { return false }
  for i, division in results.divisions {
    if division.theme != plan.themes[i] { return false }
    if not is_right(division, plan.districts, results.rankings) { return false }
  }

  true
}

pub fn is_right(division: Division, districts: [District], sent: Map<Text, Ranking>) -> Bool {
  has_right_points(division, districts, sent)
    and has_right_amounts(division.theme.pot.units, division.shares.map(share => share.part))
}

// Just the districts that ranked the theme have a share, in the plan's order.
fn has_right_points(division: Division, districts: [District], sent: Map<Text, Ranking>) -> Bool {
  theme_id = division.theme.id
  entrants = districts.filter(it => sent.get(it.id)?.priorities.has(theme_id) == true)
  if division.shares.size != entrants.size { return false }
  for i, share in division.shares {
    if not is_earned(share, entrants[i], theme_id, sent) { return false }
  }

  true
}

fn is_earned(share: Share, district: District, theme_id: Str, sent: Map<Text, Ranking>) -> Bool {
  score = share.score
  score.district_id == district.id
    and sent.get(district.id)?.priorities.get(score.place - 1) == theme_id
    and district.population == score.population
    and district.shortages.get(theme_id) == score.shortage
    and share.part.points == (5 - score.place) + score.population + score.shortage
}

fn has_right_amounts(pot: Centavos, parts: [Part]) -> Bool {
  if parts.is_empty() { return true }
  whole = parts.sum(part => Int(part.points))
  parts.all(part => {
    part.rounded_down == pot * part.points / whole and part.remainder == pot * part.points % whole
  })
    and parts.sum(part => i128(part.rounded_down + Int(part.gets_leftover))) == pot
    and nobody_is_passed_over(parts)
}

// A leftover centavo goes to the larger remainder, then to more points, and then to the earlier.
fn nobody_is_passed_over(parts: [Part]) -> Bool {
  for i, lucky in parts {
    for j, other in parts {
      if other.gets_leftover or not lucky.gets_leftover { continue }
      if (other.remainder, other.points, i) > (lucky.remainder, lucky.points, j) { return false }
    }
  }

  true
}

// ## Grades that are under a scale

pub fn grades_follow_scales(plan: Plan) -> Bool {
  plan.districts.all(district => {
    has_population_grade_due(district, plan.population_scale)
      and plan.theme_scales.all((id, published) => has_shortage_grade_due(district, id, published))
  })
}

fn has_population_grade_due(district: District, population_scale: Scale?) -> Bool {
  published = population_scale else return true
  district.population == rising_band(i128(district.residents) * 100, published.cuts)
}

fn has_shortage_grade_due(district: District, theme_id: Str, published: Scale) -> Bool {
  grade = district.shortages.get(theme_id)
  figure = district.figures.get(theme_id) else return grade is none
  if published.measure?.more_need == :lower {
    grade == falling_band(figure.units, published.cuts)
  } else {
    grade == rising_band(figure.units, published.cuts)
  }
}

fn rising_band(hundredths: i128, cuts: Cuts) -> Grade {
  if hundredths < cuts.first.units { return 1 }
  if hundredths < cuts.second.units { return 2 }
  if hundredths < cuts.third.units { 3 } else { 4 }
}

fn falling_band(hundredths: i128, cuts: Cuts) -> Grade {
  if hundredths > cuts.third.units { return 1 }
  if hundredths > cuts.second.units { return 2 }
  if hundredths > cuts.first.units { 3 } else { 4 }
}

// ## The formula always passes

proof fn amounts_pass(pot: Centavos, points: [Points]) {
  claim has_right_amounts(pot, apportion.apportion(pot, points))
}

pub proof fn division_passes(theme: Theme, districts: [District], sent: Map<Text, Ranking>) {
  require every district in districts {
    district.population is not none and district.shortages.has(theme.id)
  }

  claim is_right(formula.divide(theme, districts, sent), districts, sent)

  division = formula.divide(theme, districts, sent)
  amounts_pass(theme.pot.units, division.shares.map(share => share.score.points()))
}
