test "growth stops at the cap" {
  expect capped_value(300_000, 200_000, 3) == 206_000
  expect capped_value(206_000.01, 200_000, 3) == 206_000
  expect capped_value(205_999.99, 200_000, 3) == 205_999.99
  expect capped_value(300_000, 200_000, 0) == 200_000
}

test "an assessment follows a falling value down" {
  expect capped_value(150_000, 200_000, 3) == 150_000
}

test "nothing limits it without both a cap and an earlier assessment" {
  expect capped_value(300_000, none, 3) == 300_000
  expect capped_value(300_000, 200_000, none) == 300_000
}

test "the allowance is rounded down" { expect capped_value(200, 100.33, 3) == 103.33 }

test "an earlier assessment of zero means that there was none" {
  expect capped_value(300_000, 0, 3) == 300_000
  expect capped_value(300_000, 0, 0) == 300_000
  expect capped_value(300_000, 0.01, 3) == 0.01
}

test "an allowance too large to hold limits nothing" {
  most = Usd.units(Int.max_value())
  expect capped_value(most, 90_000_000_000_000_000, 500) == most
}

test "improvements are added after the cap, and don't grow by it" {
  expect assessed_value(300_000, 200_000, 3, 0) == 206_000
  expect assessed_value(300_000, 200_000, 3, 40_000) == 246_000
  expect assessed_value(300_000, 200_000, 0, 40_000) == 240_000
}

test "improvements change nothing without both a cap and an earlier assessment" {
  expect assessed_value(300_000, 200_000, none, 40_000) == 300_000
  expect assessed_value(300_000, none, 3, 40_000) == 300_000
  expect assessed_value(300_000, 0, 3, 40_000) == 300_000
}

test "improvements stop at the market value" {
  expect assessed_value(246_000.01, 200_000, 3, 40_000) == 246_000
  expect assessed_value(246_000, 200_000, 3, 40_000) == 246_000
  expect assessed_value(245_999.99, 200_000, 3, 40_000) == 245_999.99
  expect assessed_value(150_000, 200_000, 3, 40_000) == 150_000
}

test "the largest improvements don't overflow" {
  most = Usd.units(Int.max_value())
  expect assessed_value(300_000, 200_000, 3, most) == 300_000
  expect assessed_value(most, 200_000, 3, most) == most
}
