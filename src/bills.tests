import ./samples { house, limited, outside, town }

fn one_district(take levies: List<Levy>, rate_ceiling: Rate? = none) -> TaxArea {
  TaxArea { districts: [District { name: "Schools", levies }], rate_ceiling }
}

test "each district taxes its own part of the capped assessment" {
  bill = calculate(house(), town())
  expect bill.assessed == 206_000
  expect bill.districts.map(district => district.taxable) == [180_000, 206_000, 206_000]
  expect bill.districts[2].lines.map(line => line.taxable) == [180_000, 206_000]
  expect bill.districts[2].lines.map(line => line.tax) == [900, 257.50]
  expect bill.districts.map(district => district.total) == [540, 309, 1_157.50]
  expect bill.total == 2_006.50
}

test "naming a district's only levy doesn't lower the district's own taxable value" {
  var property = house()
  property.exemptions[0].covers[0].levy = "General"
  county = calculate(property, town()).districts[0]
  expect county.taxable == 206_000 and county.lines[0].taxable == 180_000
}

test "a lower ceiling reduces every district's rates, but not the bond's" {
  bill = calculate(house(), TaxArea { ..town(), rate_ceiling: 7.6 })
  lines = bill.districts.flat_map(district => district.lines)
  expect bill.requested_rate == 9.5
  expect lines.map(line => line.billed_rate) == [2.4, 1.2, 4, 1.25]
  expect lines.map(line => line.tax) == [432, 247.20, 720, 257.50]
  expect bill.total == 1_656.70
}

test "rounding doesn't carry the taxes past the ceiling" {
  area = one_district([limited("A", 4), limited("B", 4), limited("C", 4)], 10)
  expect calculate(Property { market_value: 200_000 }, area).total == 1_999.98
}

test "with no levies there's nothing to pay" {
  expect calculate(house(), TaxArea { districts: [] }).total == 0
  expect calculate(house(), one_district([])).total == 0
}

test "a bill too large to hold is refused" {
  most = Property { market_value: Usd.units(Int.max_value()) }
  expect calculate(most, one_district([outside("A", 1_000)])).total == most.market_value
  expect calculate(most, one_district([outside("A", 1_001)])) fails TooLarge {}
  expect calculate(most, one_district([outside("A", 600), outside("B", 600)])) fails TooLarge {}

  var area = one_district([outside("A", 600)])
  area.districts.push(District { name: "Fire", levies: [outside("A", 600)] })
  expect calculate(most, area) fails TooLarge {}
}
