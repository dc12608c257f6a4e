// Writes a comparison for a resident to read.
import levy_bill { Bill, Comparison, Line, Mills, Property, TaxArea, Usd }
import unicode

pub fn render(property: Property, area: TaxArea, comparison: Comparison) -> Text {
  [
    assessment(property, comparison.without_proposal),
    "Without the proposal\n" + itemize(comparison.without_proposal, area),
    "With the proposal\n" + itemize(comparison.with_proposal, area),
    "Change by district\n" + changes(comparison),
    conclusion(comparison),
  ].join("\n")
}

fn assessment(property: Property, bill: Bill) -> Text {
  remark = if bill.assessed < property.market_value {
    ", held down by the assessment cap"
  } else {
    ""
  }

  "Market value {dollars(property.market_value)}\nAssessed at {dollars(bill.assessed)}{remark}\n"
}

fn itemize(bill: Bill, area: TaxArea) -> Text {
  var rows: List<List<Text>> = [["District and levy", "Taxable", "Mills", "Tax"]]
  for district in bill.districts {
    rows.push([district.name, dollars(district.taxable), "", dollars(district.total)])
    for line in district.lines { rows.push(line_row(line)) }
  }

  rows.push(["Total", "", "", dollars(bill.total)])
  unicode.format_table(rows, [:left, :right, :right, :right, :left]) + ceiling_note(bill, area)
}

fn line_row(line: Line) -> List<Text> {
  var row: List<Text> = [
    "  {line.levy.name}",
    dollars(line.taxable),
    mills(line.billed_rate),
    dollars(line.tax),
  ]
  if line.billed_rate < line.levy.rate { row.push("reduced from {mills(line.levy.rate)} mills") }
  row
}

fn ceiling_note(bill: Bill, area: TaxArea) -> Text {
  limit = area.rate_ceiling else return ""
  "Levies under the {mills(limit)}-mill ceiling ask for {mills(bill.requested_rate)} mills.\n"
}

fn changes(comparison: Comparison) -> Text {
  var rows = List<List<Text>>()
  for change in comparison.changes { rows.push([change.district, signed_dollars(change.amount)]) }
  rows.push(["Total", signed_dollars(comparison.cost)])
  unicode.format_table(rows, [:left, :right])
}

fn conclusion(comparison: Comparison) -> Text {
  cost = comparison.cost
  verdict = if cost > 0 {
    "The proposal would add {dollars(cost)} to this year's bill.\n"
  } else if cost < 0 {
    "The proposal would take {dollars(cost)} off this year's bill.\n"
  } else {
    "The proposal wouldn't change this year's bill.\n"
  }

  if cost == comparison.proposed_tax { return verdict }
  verdict
    + "Its own tax is {dollars(comparison.proposed_tax)}, but the ceiling reduces other levies to make room for it.\n"
}

// Leaves out the sign.
fn dollars(amount: Usd) -> Text { "$" + amount.text().trim_prefix("-").with_commas() }

fn signed_dollars(amount: Usd) -> Text {
  sign = if amount > 0 { "+" } else if amount < 0 { "-" } else { "" }
  "{sign}{dollars(amount)}"
}

fn mills(rate: Mills) -> Text { rate.text().without_trailing_zeros() }
