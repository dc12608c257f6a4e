// These tests read the decision from a whole report, so they also check where its line is put.
import levy_bill { District, Exemption, Target }
import ./report_helpers { comparison_on, last_section, report_for, report_on, rounding_line }
import ../model { World }
import ../samples { crowded_town, expiring, limited, ongoing, outside }

// The levies under the ceiling ask for exactly its 10 mills.
fn full_town() -> TaxArea {
  TaxArea {
    rate_ceiling: 10,
    districts: [
      District { name: "County", levies: [limited("General", 5)] },
      District { name: "Schools", levies: [limited("Operating", 5), outside("Bond", 1)] },
    ],
  }
}

fn plain_house() -> Property { Property { market_value: 300_000 } }

fn house_exempt_from(take target: Target) -> Property {
  senior = Exemption { name: "Senior", takes_off: :dollars(30_000), covers: [target] }
  Property { ..plain_house(), exemptions: [senior] }
}

// Returns the totals of both bills, and of the changes.
fn totals(report: Str) -> List<Text> {
  report.lines()
    .filter(line => line.starts_with("Total "))
    .map(line => "{line.trim_prefix("Total").trim()}")
}

// A new levy.

test "a saving that comes only from rounding is explained" {
  plain = report_for(plain_house(), full_town(), limited("Technology", 5))
  expect totals(plain) == ["$3,300.00", "$3,299.97", "-$0.03"]

  property = house_exempt_from(Target { district: "Schools", levy: "Bond" })
  exempt = report_for(property, full_town(), limited("Technology", 5))
  expect totals(exempt) == ["$3,270.00", "$3,269.97", "-$0.03"]

  ending = """
    The proposal would take $0.03 off this year's bill.
    {rounding_line}
    Its own tax is $999.99, but the ceiling reduces other levies to make room for it.
    """
  expect plain.ends_with("{ending}\n")
  expect exempt.ends_with("{ending}\n")
}

test "a cost that comes only from rounding is explained" {
  var area = full_town()
  area.districts[0].levies.push(limited("Roads", 5))
  report = report_for(plain_house(), area, limited("Technology", 5))
  expect totals(report) == ["$3,299.97", "$3,300.00", "+$0.03"]
  expect report.contains("The proposal would add $0.03 to this year's bill.\n{rounding_line}\n")
}

test "a real saving under a full ceiling isn't blamed on rounding" {
  property = house_exempt_from(Target { district: "Schools" })
  report = report_for(property, full_town(), limited("Technology", 5))
  expect totals(report) == ["$3,120.00", "$3,069.97", "-$50.03"]
  expect report.contains("would take $50.03 off") and not report.contains("rounding")
}

test "an exemption from the proposal alone makes a saving real" {
  property = house_exempt_from(Target { district: "Schools", levy: "Technology" })
  report = report_for(property, full_town(), limited("Technology", 5))
  expect report.contains("would take $100.03 off") and not report.contains("rounding")
}

test "an unchanged bill under a full ceiling isn't blamed on rounding" {
  report = report_for(plain_house(), full_town(), limited("Technology", 10))
  expect totals(report) == ["$3,300.00", "$3,300.00", "$0.00"]
  expect report.contains("wouldn't change this year's bill") and not report.contains("rounding")
}

test "a ceiling with the least room left isn't called full" {
  area = TaxArea { ..full_town(), rate_ceiling: 10.000001 }
  report = report_for(plain_house(), area, limited("Technology", 5))
  expect report.contains("would take $0.03 off") and not report.contains("rounding")
}

test "rounding is blamed exactly when a full ceiling is shared, and is then the cause" (
  drawn: World,
) {
  var world = drawn.replacing_nothing().with_each_ceiling()
  world.value = each(drawn.value, 30_000_000)  // A tiny value would seldom have a cost.
  world.exemptions.truncate(each(drawn.exemptions.size, 1, 0))

  comparison = comparison_on(world)
  report = report_on(world)
  is_blamed = report.contains("rounding")
  expect is_blamed == (comparison.cost != 0 and world.shares_full_ceiling(:passed))
  if is_blamed {
    expect report.contains(" this year's bill.\n{rounding_line}\n")
    expect world.equals_today_unrounded(:passed)
  }
}

// A replacement. report.tests also compares its whole ending with the model.

test "rounding can explain both outcomes of a renewal" {
  report =
    report_for(plain_house(), crowded_town(), limited("Operating", 10), [expiring("Operating")])
  expect totals(report) == ["$2,999.97", "$3,000.00", "$3,000.00", "$0.00"]
  expect last_section(report) == [
    "If it passes, you'd pay $0.03 more than at today's rates.",
    rounding_line,
    "If it fails, you'd pay $0.03 more than at today's rates.",
    rounding_line,
  ]
}

test "moving a levy outside a full ceiling isn't blamed on rounding" {
  report =
    report_for(plain_house(), crowded_town(), outside("Operating", 5), [ongoing("Operating")])
  expect last_section(report) == [
    "If it passes, you'd pay $1,500.03 more than at today's rates.",
    "If it fails, you'd pay the same as at today's rates.",
  ]
}

test "rounding isn't blamed for an outcome that ends a levy outside the ceiling" {
  var area = crowded_town()
  area.districts[1].levies.push(outside("Bond", 1))
  bond = each(ongoing("Bond"), expiring("Bond"))
  report = report_for(plain_house(), area, limited("Combined", 10), [expiring("Operating"), bond])
  ending = last_section(report)
  expect ending[0] == "If it passes, you'd pay $299.97 less than at today's rates."
  if bond.expires {
    expect ending[1..] == ["If it fails, you'd pay $299.97 less than at today's rates."]
  } else {
    expect ending[1..]
      == ["If it fails, you'd pay $0.03 more than at today's rates.", rounding_line]
  }
}

test "losing a levy that the owner is exempt from isn't blamed on rounding" {
  property = house_exempt_from(Target { district: "Schools", levy: "Operating" })
  report = report_for(property, crowded_town(), limited("Operating", 10), [expiring("Operating")])
  expect last_section(report) == [
    "If it passes, you'd pay $49.97 less than at today's rates.",
    "If it fails, you'd pay $100.03 more than at today's rates.",
  ]
}
