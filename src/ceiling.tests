import ./samples { limited, outside }

// Gives each levy a district of its own.
fn billed(levies: [Levy], ceiling: Rate?) -> List<Rate> {
  requested = requested_rate(levies.map(levy => District { name: "Any", levies: [levy] }))
  levies.map(levy => billed_rate(levy, requested, ceiling))
}

test "rates up to the ceiling are left alone" {
  expect billed([limited("A", 6), limited("B", 4)], 10) == [6, 4]
  expect billed([limited("A", 60), limited("B", 40)], none) == [60, 40]
}

test "rates above the ceiling are reduced in proportion" {
  expect billed([limited("A", 6), limited("B", 6), limited("C", 3)], 10) == [4, 4, 2]
  expect billed([limited("A", 6), limited("B", 4.000001)], 10) == [5.999999, 4]
}

test "a levy outside the ceiling is neither counted nor reduced" {
  expect billed([limited("A", 6), outside("B", 50), limited("C", 4)], 10) == [6, 50, 4]
  expect billed([limited("A", 12), outside("B", 50), limited("C", 8)], 10) == [6, 50, 4]
}

test "equal rates stay equal, and are rounded down" {
  expect billed([limited("A", 9), limited("B", 9), limited("C", 9)], 20)
    == [6.666666, 6.666666, 6.666666]
}

test "a ceiling of zero leaves only the levies outside it" {
  expect billed([limited("A", 6), outside("B", 2)], 0) == [0, 2]
  expect billed([limited("A", 0)], 0) == [0]
}

test "rates too large to add up are refused" {
  most = Mills.units(Int.max_value())
  expect billed([limited("A", most)], 10) == [10]
  expect billed([limited("A", most), limited("B", 0.000001)], 10) fails TooLarge {}
}
