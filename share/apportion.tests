type Reais = Decimal(2)

fn amounts(pot: Centavos, points: [Points]) -> List<Int> {
  apportion(pot, points).map(part => part.amount())
}

test "leftovers go to the largest remainders, and not to the most points" {
  // The exact parts are 52.17, 34.78 and 13.04.
  expect amounts(100, [12, 8, 3]) == [52, 35, 13]

  // They're 4.4, 2.8, 1.6 and 1.2.
  expect amounts(10, [11, 7, 4, 3]) == [4, 3, 2, 1]
}

test "a tie goes to more points, and then to the earlier in the list" {
  expect amounts(2, [3, 9]) == [0, 2]
  expect amounts(101, [5, 5, 5]) == [34, 34, 33]
}

test "the smallest and the largest pots" {
  expect amounts(1, [4, 12, 4]) == [0, 1, 0]
  expect amounts(100_000_000_000_000, [12]) == [100_000_000_000_000]
  expect amounts(100, []) == []
}

// The library breaks a tie by position alone, so it's given the most points first.
test "agrees with Stet's own largest remainder method" (pot: Centavos, drawn: List<Points>) {
  points = drawn.sorted().reversed()
  expected = Reais.units(pot).split_by_weights(points.map(it => Int(it))) else []
  expect amounts(pot, points) == expected.map(share => share.units)
}
