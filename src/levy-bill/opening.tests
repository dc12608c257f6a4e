// These tests read the opening lines from a whole report, so they also check that it begins
// with them.
import levy_bill { Amount, Usd }
import ./question_helpers { maple_street }
import ./report_helpers { first_section, read_units, report_for, report_on }
import ../model { World }
import ../samples { expiring, house, limited, outside, town }

// The cap.

test "a cap that holds the assessment down is given as a percentage" {
  (cap, line) = each(
    ("0.03", "Assessed at $200,060.00, held down by the 0.03% assessment cap"),
    ("2.50", "Assessed at $205,000.00, held down by the 2.5% assessment cap"),
    ("10", "Assessed at $220,000.00, held down by the 10% assessment cap"),
    ("0", "Assessed at $200,000.00, held down by the 0% assessment cap"),
    ("0.0001", "Assessed at $200,000.20, held down by the 0.0001% assessment cap"),
    ("50", "Assessed at $300,000.00"),
  )

  expect first_section(maple_street().set("area.assessment_cap", cap).report())[1] == line
}

test "the cap isn't credited for a value that fell" {
  report = report_for(Property { ..house(), market_value: 150_000 }, town(), outside("New gym", 1))
  expect report.starts_with("Market value $150,000.00\nAssessed at $150,000.00\n")
}

test "any cap that holds an assessment down reads back as it was entered" (drawn: World) {
  world = drawn.with_each_assessment().with_each_value()
  report = report_on(world)
  line = first_section(report)[1]
  start = "Assessed at {dollars(Usd.units(world.assessed()))}"
  if world.assessed() == world.value {
    expect line == start
    return
  }

  percent = line.trim_prefix("{start}, held down by the ").cut('%').0
  expect line == "{start}, held down by the {percent}% assessment cap"
  expect world.cap is some(cap) and read_units(percent, 4) == Int(cap)
  expect not (percent.contains(".") and percent.bytes.last() is some('0' | '.'))
}

// Improvements.

test "improvements are reported under the assessment, for a new levy or a renewal" {
  property = Property { ..house(), improvements: 40_000 }
  report = each(
    report_for(property, town(), limited("Technology", 3)),
    report_for(property, town(), limited("Operating", 6), [expiring("Operating")]),
  )

  expect first_section(report) == [
    "Market value $300,000.00",
    "Assessed at $246,000.00, held down by the 3% assessment cap",
    "That includes $40,000.00 for improvements.",
  ]
}

test "a market value from before the work doesn't hide the improvements" {
  question = maple_street().set("property.market_value", "200000").with_improvements("40000")
  expect first_section(question.report()) == [
    "Market value $200,000.00",
    "Assessed at $200,000.00",
    "That's the full market value, which should include $40,000.00 for improvements.",
  ]

  expect question.comparison().cost == 141.60
  expect first_section(question.with_improvements("0").report())
    == ["Market value $200,000.00", "Assessed at $200,000.00"]
}

// Each row gives the example a market value that the assessment reaches.
table FullValue   | value: Str | built: Str | assessed: Str | reported: Str | cost: Amount {
  garage          | "240000"   | "40000"    | "$240,000.00" | "$40,000.00"  | 161.60
  deck            | "205000"   | "5000"     | "$205,000.00" | "$5,000.00"   | 144.10
  just_reached    | "246000"   | "40000"    | "$246,000.00" | "$40,000.00"  | 164.60
  less_than_built | "30000"    | "40000"    | "$30,000.00"  | "$40,000.00"  | 56.60
}

test "at the full market value, the whole of the improvements is reported" {
  row = each(FullValue.all)
  question = maple_street().set("property.market_value", row.value).with_improvements(row.built)
  expect first_section(question.report()) == [
    "Market value {row.assessed}",
    "Assessed at {row.assessed}",
    "That's the full market value, which should include {row.reported} for improvements.",
  ]

  expect question.comparison().cost == row.cost
}

test "a cent below the market value, the cap and the improvements are both reported" {
  question = maple_street().set("property.market_value", "246000.01").with_improvements("40000")
  expect first_section(question.report()) == [
    "Market value $246,000.01",
    "Assessed at $246,000.00, held down by the 3% assessment cap",
    "That includes $40,000.00 for improvements.",
  ]

  expect question.comparison().cost == 164.60
}

test "where no cap applies, improvements add their line and change nothing else" {
  uncapped = each(
    maple_street().without("area.assessment_cap"),
    maple_street().without("property.last_assessment"),
    maple_street().set("property.last_assessment", "0"),
  )

  improved = uncapped.with_improvements("40000")
  comparison = improved.comparison()
  expect comparison.without_proposal.assessed == 300_000 and comparison.cost == 191.60

  said = improved.report()
  line = "That's the full market value, which should include $40,000.00 for improvements.\n"
  expect said.starts_with("Market value $300,000.00\nAssessed at $300,000.00\n{line}\n")
  expect said.replace(line, "") == uncapped.report()
}

test "where 35% of value is assessed, the market value and the improvements are scaled" {
  question = maple_street()
    .set("property.market_value", "119000")
    .set("property.last_assessment", "70000")
    .with_improvements("14000")
  expect first_section(question.report()) == [
    "Market value $119,000.00",
    "Assessed at $86,100.00, held down by the 3% assessment cap",
    "That includes $14,000.00 for improvements.",
  ]

  expect question.comparison().cost == 84.65
}

test "whatever improvements are entered are reported whole, once, under the assessment" (
  drawn: World,
) {
  world = drawn.with_each_assessment().with_each_value()
  built = dollars(Usd.units(world.built else 0))
  expected: List<Text> = if built == "$0.00" {
    []
  } else if world.assessed() == world.value {
    ["That's the full market value, which should include {built} for improvements."]
  } else {
    ["That includes {built} for improvements."]
  }

  report = report_on(world)
  expect first_section(report)[2..] == expected
  expect report.count("improvements") == expected.size
}

test "what an assessment is said to include is just what it would lose without improvements" (
  drawn: World,
) {
  world = drawn.with_each_assessment().with_each_value()
  report = report_on(world)
  said = report.cut_text("That includes ").1 else return
  included = read_units(said.cut(' ').0, 2)

  // The work may have added nothing to the market value, or all that it's worth.
  built: Int = world.built else 0
  plain = World { ..world, built: none, value: each(world.value, max(world.value - built, 0)) }
  expect included == world.assessed() - plain.assessed()
}
