test "growth stops at the cap" {
  expect assessed_value(300_000, 200_000, 3) == 206_000
  expect assessed_value(206_000.01, 200_000, 3) == 206_000
  expect assessed_value(205_999.99, 200_000, 3) == 205_999.99
  expect assessed_value(300_000, 200_000, 0) == 200_000
}

test "an assessment follows a falling value down" {
  expect assessed_value(150_000, 200_000, 3) == 150_000
}

test "nothing limits it without both a cap and an earlier assessment" {
  expect assessed_value(300_000, none, 3) == 300_000
  expect assessed_value(300_000, 200_000, none) == 300_000
}

test "the allowance is rounded down" { expect assessed_value(200, 100.33, 3) == 103.33 }

test "an earlier assessment of zero means that there was none" {
  expect assessed_value(300_000, 0, 3) == 300_000
  expect assessed_value(300_000, 0, 0) == 300_000
  expect assessed_value(300_000, 0.01, 3) == 0.01
}

test "an allowance too large to hold limits nothing" {
  most = Usd.units(Int.max_value())
  expect assessed_value(most, 90_000_000_000_000_000, 500) == most
}
