const paving = Theme { id: "paving", name: "Paving", pot: 1_000 }

fn district(id: Str, population: Grade, paving_shortage: Grade) -> District {
  var shortages = Map<Text, Grade>()
  shortages["housing"] = 1
  shortages["paving"] = paving_shortage
  District { id, name: id, residents: 100, population, shortages }
}

test "a pot goes to the districts that ranked its theme, in proportion to their points" {
  districts = [
    district("centro", 4, 4), district("ilhas", 1, 3), district("norte", 4, 4),
    district("sul", 3, 4),
  ]
  var rankings = Map<Text, Ranking>()
  rankings["sul"] = Ranking { priorities: ["paving"] }
  rankings["centro"] = Ranking { priorities: ["housing"] }
  rankings["ilhas"] = Ranking { priorities: ["housing", "paving"] }

  // 1,000.00 × 7 ÷ 18 is 388.888…, and 1,000.00 × 11 ÷ 18 is 611.111….
  division = divide(paving, districts, rankings)
  expect division.shares.map(it => "{it.score.district_id} {it.part.points} {it.part.amount()}")
    == ["ilhas 7 38889", "sul 11 61111"]
  expect division.total_points() == 18 and division.leftover() == 1
}

test "a pot that nobody ranked isn't divided" {
  expect divide(paving, [district("sul", 3, 4)], Map()).shares.is_empty()
}
