import ./src/samples { house, limited, town }

test "a single bill" { expect calculate(house(), town()).total == 2_006.50 }

test "a single bill for a new house" {
  expect calculate(Property { ..house(), last_assessment: 0 }, town()).total == 3_017
}

test "a single bill counts improvements" {
  expect calculate(Property { ..house(), improvements: 40_000 }, town()).total == 2_436.50
}

test "assessed_improvements is only what fits under the market value" {
  property = Property { ..house(), improvements: 40_000 }
  expect assessed_improvements(property, town()) == 40_000
  expect assessed_improvements(Property { ..property, market_value: 230_000 }, town()) == 24_000
  expect assessed_improvements(Property { ..property, market_value: 206_000 }, town()) == 0
  expect assessed_improvements(Property { ..property, market_value: 150_000 }, town()) == 0
}

test "a single bill can't count an exemption twice" {
  property = Property { ..house(), exemptions: house().exemptions + house().exemptions }
  expect calculate(property, town()) fails :repeated_exemption("Homestead")
}

test "a single bill can't lose an exemption to a misspelled name" {
  var property = house()
  property.exemptions[0].covers[0].district = "county"
  expect calculate(property, town()) fails :unknown_exempt_district("Homestead", "county")
}

test "both calls refuse an exemption that covers nothing, whatever it takes off" {
  var property = house()
  property.exemptions[0].covers = []
  property.exemptions[0].takes_off = each(Relief.dollars(26_000), :dollars(0), :percent(0))
  proposal = Proposal { district: "Schools", levy: limited("Technology", 3) }
  expect compare(property, town(), proposal) fails :exemption_covers_nothing("Homestead")
  expect calculate(property, town()) fails :exemption_covers_nothing("Homestead")
}
