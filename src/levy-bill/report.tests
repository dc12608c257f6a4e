import levy_bill { District, Exemption, Levy, Proposal, Target }
import ../samples { house, limited, outside, town }

fn report_for(property: Property, area: TaxArea, levy: Levy) -> Text {
  render(property, area, levy_bill.compare(property, area, Proposal { district: "Schools", levy }))
}

test "a levy that reduces no other is reported by its cost alone" {
  report = report_for(house(), town(), outside("New gym", 10))
  expect report.ends_with(
    "Total    +$2,060.00\n\nThe proposal would add $2,060.00 to this year's bill.\n"
  )
  expect not report.contains("reduced")
}

test "a lower bill is called one" {
  covers: List<Target> = [Target { district: "Schools", levy: "Technology" }]
  var property = house()
  property.exemptions.push(Exemption { name: "Senior", takes_off: :percent(100), covers })
  report = report_for(property, town(), limited("Technology", 3))
  expect report.contains(
    "The proposal would take $349.80 off this year's bill.\nIts own tax is $0.00,"
  )
}

test "an unchanged bill is called one" {
  expect report_for(house(), town(), limited("Technology", 0))
    .ends_with("Total    $0.00\n\nThe proposal wouldn't change this year's bill.\n")
}

test "limits that the area doesn't have aren't mentioned" {
  report = report_for(house(), TaxArea { districts: town().districts }, limited("Technology", 3))
  expect report.contains("Assessed at $300,000.00\n")
  expect not report.contains("ceiling")
}

test "a name can't break the table or control the terminal" {
  expect report_for(house(), town(), outside("a\n\u{1b}b", 1)).contains("  a\u{fffd}\u{fffd}b ")
  expect report_for(house(), town(), outside("a\n\u{1b}b".repeat(20), 1))
    .contains("  " + "a\u{fffd}\u{fffd}b".repeat(20) + "\n")
}

test "a long name is printed whole, above its figures" {
  name = "Proposition 1: Replacement Educational Programs and Operations Levy"
  expect report_for(house(), town(), outside(name, 1)).contains("""
      Bond             $206,000.00   1.25    $257.50
      {name}
                       $206,000.00      1    $206.00
    Total                                  $2,212.50
    """)
}

test "one long name doesn't lengthen every row" {
  name = "x".repeat(10_000)
  report = report_for(house(), town(), outside(name, 1))
  expect report.contains(name)
  expect report.size < name.size + 2_000
}

// A control character has no width until it's replaced, and some characters take two columns.
test "whatever a name holds, only its own lines can be long" (drawn: Text, times: u8) {
  name = "A" + each(drawn, "x", "x ", "\n", "\u{1b}", "消").repeat(times)
  var area = town()
  area.districts.push(District { name, levies: [limited(name, 1)] })
  report = report_for(house(), area, outside(name, 1))

  // A district is named three times, a levy twice and the proposal once.
  expect report.lines().count(line => unicode.display_width(line) > 200) <= 6
}
