import levy_bill { Exemption, Target }
import ./report_helpers {
  comparison_on, last_section, read_units, report_for, report_on, rounding_line,
}
import ../model { Outcome, World }
import ../samples { expiring, house, limited, ongoing, outside, town }

fn next_words(edit rows: List<Str>) -> List<Text> { rows.remove(0).words().map(word => "{word}") }

fn expect_bill(section: Str, bill: Bill) {
  var rows = section.lines()
  rows.remove_range(0, 2)  // the title and the headings
  for district in bill.districts {
    expect next_words(edit rows) is [name, taxable, total]
      and name == district.name
      and read_units(taxable, 2) == district.taxable.units
      and read_units(total, 2) == district.total.units

    for line in district.lines {
      words = next_words(edit rows)
      expect words[0] == line.levy.name
      expect read_units(words[1], 2) == line.taxable.units
      expect read_units(words[2], 6) == line.billed_rate.units
      expect read_units(words[3], 2) == line.tax.units
      if line.billed_rate == line.levy.rate {
        expect words.size == 4
      } else {
        expect words[4..] is ["reduced", "from", asked, "mills"]
          and read_units(asked, 6) == line.levy.rate.units
      }
    }
  }

  expect next_words(edit rows) is ["Total", total] and read_units(total, 2) == bill.total.units
}

// The bills and the changes.

test "limits that the area doesn't have aren't mentioned" {
  report = report_for(house(), TaxArea { districts: town().districts }, limited("Technology", 3))
  expect report.contains("Assessed at $300,000.00\n")
  expect not report.contains("ceiling")
}

test "the tables read back as the comparison" (drawn: World) {
  world = each(drawn, drawn.replacing_nothing())
  comparison = comparison_on(world)
  report = report_on(world)
  var sections = report.split_text("\n\n").list(), heading: Str = "Change by district"
  if comparison.replacement is some(replacement) {
    expect_bill(sections.remove(1), replacement.today)
    heading = "Passing instead of failing, by district"
  }

  expect_bill(sections[1], comparison.without_proposal)
  expect_bill(sections[2], comparison.with_proposal)

  var rows = sections[3].lines()
  expect rows.remove(0) == heading
  for change in comparison.changes {
    expect next_words(edit rows) is [name, amount]
      and name == change.district
      and read_units(amount, 2) == change.amount.units
  }

  expect next_words(edit rows) is ["Total", cost] and read_units(cost, 2) == comparison.cost.units
}

// A new levy's ending.

test "a levy that reduces no other is reported by its cost alone" {
  report = report_for(house(), town(), outside("New gym", 10))
  expect report.ends_with(
    "Total    +$2,060.00\n\nThe proposal would add $2,060.00 to this year's bill.\n"
  )
  expect not report.contains("reduced")
}

test "a lower bill is called one" {
  covers: List<Target> = [Target { district: "Schools", levy: "Technology" }]
  var property = house()
  property.exemptions.push(Exemption { name: "Senior", takes_off: :percent(100), covers })
  report = report_for(property, town(), limited("Technology", 3))
  expect report.contains(
    "The proposal would take $349.80 off this year's bill.\nIts own tax is $0.00,"
  )
}

test "an unchanged bill is called one" {
  expect report_for(house(), town(), limited("Technology", 0))
    .ends_with("Total    $0.00\n\nThe proposal wouldn't change this year's bill.\n")
}

// A replacement's ending.

test "a renewal is compared with today's rates" {
  report = report_for(house(), town(), limited("Operating", 6), [expiring("Operating")])
  expect last_section(report) == [
    "If it passes, you'd pay $88.13 more than at today's rates.",
    "If it fails, you'd pay $900.00 less than at today's rates.",
  ]
}

test "an outcome that changes nothing is called the same as today" {
  increase = report_for(house(), town(), limited("Operating", 6), [ongoing("Operating")])
  expect last_section(increase) == [
    "If it passes, you'd pay $88.13 more than at today's rates.",
    "If it fails, you'd pay the same as at today's rates.",
  ]

  renewal = report_for(house(), town(), limited("Operating 2027", 5), [expiring("Operating")])
  expect last_section(renewal)[0] == "If it passes, you'd pay the same as at today's rates."
}

test "each lost exemption gets one line, whatever its name holds" {
  var property = house()
  property.exemptions.push(Exemption { ..house().exemptions[0], name: "a\n\u{1b}b " })
  replaces = [expiring("Operating"), ongoing("Bond")]
  expect last_section(report_for(property, town(), limited("Combined", 5.5), replaces))[2..] == [
    `The exemption "Homestead" wouldn't cover the new levy.`,
    "The exemption \"a\u{fffd}\u{fffd}b \" wouldn't cover the new levy.",
  ]
}

test "a replacement's ending matches the model, and rounding is the cause where it's blamed" (
  drawn: World,
) {
  var world = drawn.with_each_ceiling()
  if not world.is_replacing() { return }
  world.value = each(drawn.value, 30_000_000)
  world.exemptions.truncate(each(drawn.exemptions.size, 1, 0))

  var lines = last_section(report_on(world))
  for (outcome, verb) in [(Outcome.passed, "passes"), (Outcome.failed, "fails")] {
    change = Usd.units(world.owed(outcome).sum() - world.owed(:today).sum())
    expect lines.remove(0) == "If it {verb}, you'd pay {against_today(change)}."
    if change != 0 and world.shares_full_ceiling(outcome) {
      expect lines.remove(0) == rounding_line
      expect world.equals_today_unrounded(outcome)
    }
  }

  expect lines
    == world.lost_exemptions().map(name => "The exemption \"{name}\" wouldn't cover the new levy.")
}
