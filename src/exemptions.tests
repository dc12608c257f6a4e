fn off_schools(takes_off: Relief, take levy: Text? = none) -> Exemption {
  Exemption { name: "Homestead", takes_off, covers: [Target { district: "Schools", levy }] }
}

test "an exemption for a district covers each of its levies, and no other district's" {
  exemptions = [off_schools(:dollars(25_000))]
  expect taxable_value(200_000, exemptions, "Schools", none) == 175_000
  expect taxable_value(200_000, exemptions, "Schools", "Bond") == 175_000
  expect taxable_value(200_000, exemptions, "County", "Bond") == 200_000
}

test "an exemption for a levy covers only that levy" {
  exemptions = [off_schools(:dollars(25_000), "Operating")]
  expect taxable_value(200_000, exemptions, "Schools", "Operating") == 175_000
  expect taxable_value(200_000, exemptions, "Schools", "Bond") == 200_000
  expect taxable_value(200_000, exemptions, "Schools", none) == 200_000
  expect taxable_value(200_000, exemptions, "County", "Operating") == 200_000
}

test "exemptions add up, in either order" {
  dollars = off_schools(:dollars(25_000))
  percent = off_schools(:percent(10))
  expect taxable_value(200_000, [dollars, percent], "Schools", none) == 155_000
  expect taxable_value(200_000, [percent, dollars], "Schools", none) == 155_000
}

test "percentages add up, and don't compound" {
  half = off_schools(:percent(50))
  expect taxable_value(200_000, [half, half], "Schools", none) == 0
}

test "an exemption that names a levy twice is taken once" {
  var exemption = off_schools(:dollars(25_000))
  exemption.covers.push(Target { district: "Schools", levy: "Bond" })
  expect taxable_value(200_000, [exemption], "Schools", "Bond") == 175_000
}

test "exemptions worth more than the assessment leave nothing to tax" {
  huge = off_schools(:dollars(Usd.units(Int.max_value())))
  expect taxable_value(200_000, [huge, huge], "Schools", none) == 0
  expect taxable_value(200_000, [off_schools(:percent(100))], "Schools", none) == 0
}

test "a part of a cent goes to the owner" {
  expect taxable_value(100.01, [off_schools(:percent(50))], "Schools", none) == 50
}
