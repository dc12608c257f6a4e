import json
import levy_bill { Amount, Bill }
import tasks
import ./question_helpers {
  Input, maple_street, maple_street_answer, maple_street_question, maple_street_report,
  operating_expires, replacement_question,
}
import ./report_helpers { first_section }
import ../samples { house, town }

fn taxable_by_levy(bill: Bill) -> List<Amount> {
  bill.districts.flat_map(district => district.lines).map(line => line.taxable)
}

fn report_or_refusal(question: Str) -> Text {
  answer(question, false) catch e { "{e}" }
}

// The last assessment.

test "a last assessment of 0 is answered as if it were left out" {
  zero = maple_street().set("property.last_assessment", "0")
  left_out = maple_street().without("property.last_assessment")
  said = zero.report()
  expect first_section(said)[1] == "Assessed at $300,000.00"
  expect said == left_out.report()
  expect zero.json_answer() == left_out.json_answer()

  comparison = zero.comparison()
  expect comparison.without_proposal.total == 3_017 and comparison.with_proposal.total == 3_208.60
  expect comparison.proposed_tax == 720 and comparison.cost == 191.60
}

test "a last assessment of a cent is taken at its word" {
  said = maple_street().set("property.last_assessment", "0.01").report()
  expect first_section(said)[1] == "Assessed at $0.01, held down by the 3% assessment cap"
  expect said.ends_with("Total    $0.00\n\nThe proposal wouldn't change this year's bill.\n")
}

// Exemptions and the ceiling.

test "an exemption that's entered under two names counts twice" {
  again = `
    {
      "name": "Homestead exemption",
      "takes_off": { "dollars": 26000 },
      "covers": [{ "district": "County" }, { "district": "Schools", "levy": "Operating" }]
    }
    `
  comparison = maple_street().add_to("property.exemptions", again).comparison()
  expect comparison.without_proposal.total == 1_798.50
  expect comparison.with_proposal.total == 1_984.70
  expect comparison.cost == 186.20
}

test "a ceiling of 0 is taken at its word" {
  question = maple_street().set("area.rate_ceiling", "0")
  comparison = question.comparison()
  expect comparison.without_proposal.total == 257.50 and comparison.with_proposal.total == 257.50
  expect question.report().ends_with("\nThe proposal wouldn't change this year's bill.\n")
}

// Improvements.

test "a new garage is taxed on both bills" {
  comparison = maple_street().with_improvements("40000").comparison()
  expect taxable_by_levy(comparison.without_proposal) == [220_000, 246_000, 220_000, 246_000]
  expect taxable_by_levy(comparison.with_proposal) == [220_000, 246_000, 220_000, 246_000, 246_000]
  expect comparison.without_proposal.total == 2_436.50
  expect comparison.with_proposal.total == 2_601.10
  expect comparison.changes.map(change => change.amount) == [-132, -73.80, 370.40]
  expect comparison.cost == 164.60
}

test "a percentage comes off the improvements too" {
  question = maple_street().set("property.exemptions.0.takes_off", `{ "percent": 50 }`)
  comparison = question.with_improvements("40000").comparison()
  expect taxable_by_levy(comparison.without_proposal) == [123_000, 246_000, 123_000, 246_000]
  expect comparison.without_proposal.total == 1_660.50
  expect comparison.with_proposal.total == 1_980.30
}

test "all three of a renewal's bills count improvements" {
  question = maple_street()
    .with_improvements("40000")
    .proposing("Operating", "6")
    .replacing([operating_expires])
  comparison = question.comparison()
  renewal = question.replacement()
  bills = [renewal.today, comparison.without_proposal, comparison.with_proposal]
  expect bills.all(bill => bill.assessed == 246_000)
  expect bills.map(bill => bill.total) == [2_436.50, 1_336.50, 2_544.63]
  expect renewal.if_passes == 108.13
}

test "improvements are added to the cent" {
  question =
    maple_street().set("property.last_assessment", "100000.33").with_improvements("12345.67")
  comparison = question.comparison()
  expect comparison.without_proposal.assessed == 115_346 and comparison.cost == 99.28
  expect first_section(question.report())[2] == "That includes $12,345.67 for improvements."
}

test "a cap of 0 doesn't hold improvements back" {
  comparison =
    maple_street().set("area.assessment_cap", "0").with_improvements("40000").comparison()
  expect comparison.without_proposal.assessed == 240_000 and comparison.cost == 161.60
}

test "improvements of 0 are answered as if they were left out" {
  question = maple_street().with_improvements("0")
  expect question.text().contains(`"improvements":0`)
  expect question.report() == maple_street_report
  expect question.json_answer() == maple_street_answer
}

// Replacing levies.

test "replacing nothing is answered as if `replaces` were left out" {
  question = maple_street().replacing([])
  expect question.text().contains(`"replaces":[]`)
  expect question.report() == maple_street_report
  expect question.json_answer() == maple_street_answer
}

test "an exemption covers only the new levy if that has a name of its own, and otherwise both" {
  (name, today, if_passes, if_fails) = each(
    ("Operating 2027", "2006.50", "-250.00", "-900.00"),
    ("Operating", "1756.50", "0.00", "-650.00"),
  )

  exemption = `
    {
      "name": "Renewal",
      "takes_off": { "dollars": 50000 },
      "covers": [{ "district": "Schools" }]
    }
    `
  question = maple_street()
    .proposing(name, "5")
    .replacing([operating_expires])
    .add_to("property.exemptions", exemption)
    .set("property.exemptions.1.covers.0.levy", "\"{name}\"")
  renewal = question.replacement()
  expect renewal.today.total.text() == today
  expect renewal.if_passes.text() == if_passes and renewal.if_fails.text() == if_fails
  expect first_section(question.report())[1]
    == "Assessed at $206,000.00, held down by the 3% assessment cap"
}

test "a replaced levy of 0 mills counts like any other, and can lose an exemption" {
  old_bond = `{ "name": "Old bond", "rate": 0, "is_under_ceiling": false }`
  question = maple_street()
    .add_to("area.districts.2.levies", old_bond)
    .proposing("Renewal", "5")
    .replacing([`{ "levy": "Old bond", "expires": true }`, operating_expires])
  renewal = question.replacement()
  expect renewal.if_passes == 130 and renewal.if_fails == -900
  expect renewal.lost_exemptions == ["Homestead"]
  expect question.report().ends_with("The exemption \"Homestead\" wouldn't cover the new levy.\n")
}

// Writing JSON.

test "a replacement's JSON" {
  document = json.parse(answer(replacement_question, true))
  added = document.at("replacement")
  expect added.at("today").decode<Bill>() == levy_bill.calculate(house(), town())
  expect added.at("if_passes").json() == "-24.50" and added.at("if_fails").json() == "-900.00"
  expect added.at("lost_exemptions").decode<List<Text>>() == ["Homestead"]
}

test "JSON keeps a negative cost and an awkward name" {
  question = `
    {
      "property": {
        "market_value": 100000,
        "exemptions": [{
          "name": "Senior",
          "takes_off": { "percent": 99.5 },
          "covers": [{ "district": "Peña \"A\", {1}\\", "levy": "New" }]
        }]
      },
      "area": {
        "rate_ceiling": 2,
        "districts": [{
          "name": "Peña \"A\", {1}\\",
          "levies": [{ "name": "Old", "rate": 2, "is_under_ceiling": true }]
        }]
      },
      "proposal": {
        "district": "Peña \"A\", {1}\\",
        "levy": { "name": "New", "rate": 2, "is_under_ceiling": true }
      }
    }
    `

  // Both rates are halved, so the old levy falls by $100, and the new one takes 1 mill of $500.
  ending = `
      "changes": [
        {
          "district": "Peña \"A\", {1}\\",
          "amount": -99.50
        }
      ],
      "proposed_tax": 0.50,
      "cost": -99.50
    }
    `
  expect answer(question, true).ends_with(ending + "\n")
}

// Reading JSON.

test "a target whose `levy` is null is the whole district" {
  comparison = maple_street().set("property.exemptions.0.covers.1.levy", "null").comparison()
  expect comparison.without_proposal.total == 1_974 and comparison.with_proposal.total == 2_056.20
  expect comparison.cost == 82.20
}

test "a null last assessment, cap or ceiling is answered as if it were left out" {
  (field, cost) = each(
    ("property.last_assessment", "191.60"),
    ("area.assessment_cap", "191.60"),
    ("area.rate_ceiling", "618.00"),
  )

  question = maple_street().set(field, "null")
  expect question.comparison().cost.text() == cost
  expect question.json_answer() == maple_street().without(field).json_answer()
}

test "a number may have an exponent or be in quotes" {
  question = maple_street().set("property.market_value", each("3e5", `"300000"`))
  expect question.json_answer() == maple_street_answer
}

test "a byte order mark is ignored" {
  expect answer("\u{feff}{maple_street_question}", true) == maple_street_answer
}

// Each of these would give a plausible but wrong bill if it were accepted.
table Misleading  | field: Str                                | value: Str  | message: Str {
  two_reliefs     | "property.exemptions.0.takes_off.percent" | "5"         | `takes_off.dollars": isn't valid`
  negative_relief | "property.exemptions.0.takes_off.dollars" | "-26000"    | `takes_off.dollars": must be at least 0`
  negative_rate   | "area.districts.2.levies.0.rate"          | "-5"        | `rate": must be at least 0`
  too_fine_a_rate | "area.districts.2.levies.0.rate"          | "5.0000001" | `rate": must have at most 6 digits after the point`
  negative_cap    | "area.assessment_cap"                     | "-3"        | `assessment_cap": must be at least 0`
  too_fine_a_cap  | "area.assessment_cap"                     | "3.00001"   | `assessment_cap": must have at most 4 digits after the point`
}

test "input that could be misread is refused" {
  row = each(Misleading.all)
  expect report_or_refusal(maple_street().set(row.field, row.value).text()).ends_with(row.message)
}

test "a field that's given twice is refused" {
  question = maple_street_question.replace(`"exemptions":`, `"exemptions": [], "exemptions":`)
  expect report_or_refusal(question).ends_with(`exemptions": appears twice`)
}

test "a target whose `levy` is misspelled isn't taken for the whole district" {
  question = maple_street()
    .set("property.exemptions.0.covers.1", `{ "district": "Schools", "levi": "Operating" }`)
  expect report_or_refusal(question.text()).ends_with("levi isn't allowed here. Did you mean levy?")
}

// Changes one byte of a valid input, or truncates the input there.
test "damaged input doesn't crash or hang the program" (position: u16, new_byte: u8?) {
  var input = copy maple_street_question.bytes
  index = Int(position) % input.size
  if new_byte is some(byte) { input[index] = byte } else { input.truncate(index) }
  _ = tasks.isolated(
    limits: tasks.Limits { cpu: :total(1s), memory: 1 << 28 },
    () => (answer(input, false) catch _ { "" }).size,
  )
}
