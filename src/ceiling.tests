fn limited(rate: Rate) -> Levy { Levy { name: "Operating", rate, is_under_ceiling: true } }
fn outside(rate: Rate) -> Levy { Levy { name: "Bond", rate, is_under_ceiling: false } }

// Gives each levy a district of its own.
fn billed(levies: [Levy], ceiling: Rate?) -> List<Rate> {
  requested = requested_rate(levies.map(levy => District { name: "Any", levies: [levy] }))
  levies.map(levy => billed_rate(levy, requested, ceiling))
}

test "rates up to the ceiling are left alone" {
  expect billed([limited(6), limited(4)], 10) == [6, 4]
  expect billed([limited(60), limited(40)], none) == [60, 40]
}

test "rates above the ceiling are reduced in proportion" {
  expect billed([limited(6), limited(6), limited(3)], 10) == [4, 4, 2]
  expect billed([limited(6), limited(4.000001)], 10) == [5.999999, 4]
}

test "a levy outside the ceiling is neither counted nor reduced" {
  expect billed([limited(6), outside(50), limited(4)], 10) == [6, 50, 4]
  expect billed([limited(12), outside(50), limited(8)], 10) == [6, 50, 4]
}

test "equal rates stay equal, and are rounded down" {
  expect billed([limited(9), limited(9), limited(9)], 20) == [6.666666, 6.666666, 6.666666]
}

test "a ceiling of zero leaves only the levies outside it" {
  expect billed([limited(6), outside(2)], 0) == [0, 2]
  expect billed([limited(0)], 0) == [0]
}

test "rates too large to add up are refused" {
  most = Mills.units(Int.max_value())
  expect billed([limited(most)], 10) == [10]
  expect billed([limited(most), limited(0.000001)], 10) fails TooLarge {}
}
