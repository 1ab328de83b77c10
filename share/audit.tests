// It's proved that right results pass the audit. These check that wrong ones don't.
import ./plan { Grade }

fn district(id: Str, population: Grade) -> District {
  shortages = Map.of(["paving", "housing"], theme_id => (Text(theme_id), Grade(2)))
  District { id, name: id, residents: 100, population, shortages }
}

fn sample_plan() -> Plan {
  Plan {
    themes: [
      Theme { id: "paving", name: "Paving", pot: 0.11 },
      Theme { id: "housing", name: "Housing", pot: 50 },
    ],
    districts: [
      district("centro", 1), district("ilhas", 1), district("norte", 3), district("sul", 2),
    ],
  }
}

// For paving, Centro and Ilhas have 7 points and Sul has 8. Their exact parts are 3.5, 3.5 and 4
// centavos, so Centro wins a tie for the one that's left over. Norte ranked only housing.
fn sample_rankings() -> Map<Text, Ranking> {
  var sent =
    Map.of(["centro", "ilhas", "sul"], id => (Text(id), Ranking { priorities: ["paving"] }))
  sent["norte"] = Ranking { priorities: ["housing"] }
  sent
}

fn passes_after(tamper: fn(edit List<Division>), plan: Plan = sample_plan()) -> Bool {
  var results = Results(plan, sample_rankings())
  tamper(edit results.divisions)
  passes(results, plan)
}

fn move_leftover(edit division: Division, from: Int, to: Int) {
  expect division.shares[from].part.gets_leftover and not division.shares[to].part.gets_leftover
  division.shares[from].part.gets_leftover = false
  division.shares[to].part.gets_leftover = true
}

test "a pot can't be left out, or left undivided" {
  expect passes_after(_ => {})
  expect not passes_after(pots => pots.truncate(1))
  expect not passes_after(pots => pots[1].shares.clear())
}

test "a centavo can't be made up, lost or moved" {
  expect not passes_after(pots => { pots[0].shares[1].part.gets_leftover = true })
  expect not passes_after(pots => { pots[0].shares[0].part.gets_leftover = false })
  expect not passes_after(pots => {
    pots[0].shares[0].part.rounded_down -= 1
    pots[0].shares[2].part.rounded_down += 1
  })
}

test "a leftover centavo can't go out of turn" {
  expect not passes_after(pots => move_leftover(edit pots[0], from: 0, to: 1))
  expect not passes_after(pots => move_leftover(edit pots[0], from: 0, to: 2))
  expect not passes_after(pots => {
    move_leftover(edit pots[0], from: 0, to: 2)
    pots[0].shares[2].part.remainder = 21
  })

  // With 7, 8 and 9 points, the parts are 3.5, 4 and 4.5, and the tie goes to Sul's points.
  var plan = sample_plan()
  plan.themes[0].pot = 0.12
  (plan.districts[1].population, plan.districts[3].population) = (2, 3)
  expect not passes_after(pots => move_leftover(edit pots[0], from: 2, to: 0), plan: plan)
}

test "a share can't go to a district that didn't rank the theme" {
  expect not passes_after(pots => { pots[0].shares[0].score.district_id = "norte" })
}

test "sums that are right for other pots, grades or places don't pass" {
  var plan = sample_plan(), sent = sample_rankings()
  match each("pot", "population", "shortage", "place") {
    "pot" => plan.themes[1].pot = 51
    "population" => plan.districts[2].population = 4
    "shortage" => plan.districts[2].shortages["housing"] = 4
    else => sent["norte"] = Ranking { priorities: ["parks", "housing"] }
  }

  expect not passes_after(pots => { pots = Results(plan, sent).divisions })
}

test "a share's points are the sum of its score" {
  expect not passes_after(pots => { pots[1].shares[0].part.points = 12 })
}
