fn grades(more_need: Direction, figures: [Figure]) -> List<Grade> {
  measure = Measure { name: "Clinics", more_need }
  scale = Scale { cuts: Cuts { first: 0.5, second: 1, third: 2 }, source: "Saúde 2026", measure }
  figures.map(figure => scale.grade(figure))
}

test "a figure that's at a cut gets the needier grade, in either direction" {
  figures: [Figure] = [0, 0.49, 0.5, 0.51, 0.99, 1, 1.01, 1.99, 2, 2.01, 1_000_000_000]
  expect grades(:higher, figures) == [1, 1, 2, 2, 2, 3, 3, 3, 4, 4, 4]
  expect grades(:lower, figures) == [4, 4, 4, 3, 3, 3, 2, 2, 2, 1, 1]
}

test "residents are compared with the cuts exactly, however many there are" {
  cuts = Cuts { first: 25_000, second: 45_000.01, third: 1_000_000_000 }
  scale = Scale { cuts, source: "Censo 2022" }
  counts = [1, 24_999, 25_000, 45_000, 45_001, 999_999_999, 1_000_000_000, Int.max_value()]
  expect counts.map(count => scale.grade_of_residents(count)) == [1, 1, 2, 2, 3, 3, 4, 4]
}

test "a scale's texts have 1 to 200 characters" {
  expect Caption.of("ç") is not none and Caption.of("ç".repeat(200)) is not none
  expect Caption.of(each("", " \u{a0}", "ç".repeat(201))) is none
}
