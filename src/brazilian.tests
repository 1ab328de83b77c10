test read_figure {
  "0"             => 0
  "9,99"          => 9.99
  "62,5"          => 62.5
  "0,05"          => 0.05
  "1500"          => 1_500
  "1.500"         => 1_500
  "12.345.678,90" => 12_345_678.9
  "1.000.000.000" => 1_000_000_000
}

test "anything else is refused, and never rounded" {
  refused: [Str] = [
    "", "12.5", "12.50", "0.500", "1.5000", "1234.567", "1.500.00", ".500", "1.", "1..500", "1,005",
    "1,500", "1,500.00", "1,2,3", ",5", "5,", "-1", "-0", "+1", "1,-5", "1e3", "1 500", "25%",
    "R$ 5", "1.000.000.000,01", "92233720368547758,08", "99999999999999999999", "١٢",
  ]

  for cell in refused { expect read_figure(cell) is none }
}

test read_residents {
  "45.000"               => 45_000
  "1.500,00"             => 1_500
  "2.000.000.000"        => 2_000_000_000
  "0"                    => none
  "1,5"                  => none
  "60,000"               => none
  "99999999999999999999" => none
}

test "a figure reads back as it was written" (figure: Figure) {
  expect read_figure(figure_text(figure)) == figure
}

test figure_text {
  25            => "25"
  62.5          => "62,5"
  2.01          => "2,01"
  1_000_000_000 => "1000000000"
}
