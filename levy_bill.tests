import json
import ./src/samples { for_schools, house, limited, outside, town }

test "a single bill" { expect calculate(house(), town()).total == 2_006.50 }

test "a single bill for a new house" {
  expect calculate(Property { ..house(), last_assessment: 0 }, town()).total == 3_017
}

test "a single bill counts improvements" {
  expect calculate(Property { ..house(), improvements: 40_000 }, town()).total == 2_436.50
}

test "assessed_improvements is only what fits under the market value" {
  property = Property { ..house(), improvements: 40_000 }
  expect assessed_improvements(property, town()) == 40_000
  expect assessed_improvements(Property { ..property, market_value: 230_000 }, town()) == 24_000
  expect assessed_improvements(Property { ..property, market_value: 206_000 }, town()) == 0
  expect assessed_improvements(Property { ..property, market_value: 150_000 }, town()) == 0
}

test "a single bill can't count an exemption twice" {
  property = Property { ..house(), exemptions: house().exemptions + house().exemptions }
  expect calculate(property, town()) fails :repeated_exemption("Homestead")
}

test "a single bill can't lose an exemption to a misspelled name" {
  var property = house()
  property.exemptions[0].covers[0].district = "county"
  expect calculate(property, town()) fails :unknown_exempt_district("Homestead", "county")
}

test "only `compare` accepts an exemption from a levy that's just proposed" {
  covers: List<Target> = [Target { district: "Schools", levy: "New gym" }]
  senior = Exemption { name: "Senior", takes_off: :percent(50), covers }
  property = Property { market_value: 300_000, last_assessment: 200_000, exemptions: [senior] }
  schools = District { name: "Schools", levies: [limited("Operating", 5)] }
  area = TaxArea { districts: [schools], assessment_cap: 3, rate_ceiling: 10 }
  expect compare(property, area, for_schools(outside("New gym", 1.5))).cost == 154.50

  said = (calculate(property, area).total.text()) catch e { "{e}" }
  expect said == `the exemption "Senior" covers "New gym", which isn't a levy of "Schools"`
}

test "both calls refuse an exemption that covers nothing, whatever it takes off" {
  var property = house()
  property.exemptions[0].covers = []
  property.exemptions[0].takes_off = each(Relief.dollars(26_000), :dollars(0), :percent(0))
  proposal = Proposal { district: "Schools", levy: limited("Technology", 3) }
  expect compare(property, town(), proposal) fails :exemption_covers_nothing("Homestead")
  expect calculate(property, town()) fails :exemption_covers_nothing("Homestead")
}

test "only a strict reading of JSON refuses a misspelled field" {
  misspelled = `{ "districts": [], "rate_celing": 10 }`
  expect json.decode<TaxArea>(misspelled).rate_ceiling is none
  expect json.decode_strict<TaxArea>(misspelled) fails
}
