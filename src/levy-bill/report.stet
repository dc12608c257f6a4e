// Words a comparison for a resident to read, and puts the report's sections in order.
import levy_bill { Bill, Comparison, Line, Property, Proposal, Replacement, TaxArea, Usd }
import ./figures { dollars, mills, signed_dollars }
import ./opening { opening_lines }
import ./rounding_blame { failing_is_only_rounding, passing_is_only_rounding }
import ./tables { Row, lay_out, printable_line }

const rounding_note = "The ceiling is already full, so that change comes only from rounding.\n"

// The titles of the sections that every report has.
table Titles  | without_proposal: Str  | with_proposal: Str  | changes: Str {
  new_levy    | "Without the proposal" | "With the proposal" | "Change by district"
  replacement | "If it fails"          | "If it passes"      | "Passing instead of failing, by district"
}

pub fn render(
  property: Property,
  area: TaxArea,
  proposal: Proposal,
  comparison: Comparison,
) -> Text {
  replacement = comparison.replacement
  today = replacement?.today else comparison.without_proposal
  titles: Titles = if replacement is none { :new_levy } else { :replacement }

  var sections: List<Text> = [opening_lines(property, area, today)]
  if replacement is not none { sections.push(bill_section("At today's rates", today, area)) }
  sections.push(bill_section(titles.without_proposal, comparison.without_proposal, area))
  sections.push(bill_section(titles.with_proposal, comparison.with_proposal, area))
  sections.push(changes_section(titles.changes, comparison))
  sections.push(ending(area, proposal, comparison))
  sections.join("\n")
}

fn bill_section(title: Str, bill: Bill, area: TaxArea) -> Text {
  var rows: List<Row> = [Row("District and levy", ["Taxable", "Mills", "Tax"])]
  for district in bill.districts {
    rows.push(Row(district.name, [dollars(district.taxable), "", dollars(district.total)]))
    for line in district.lines { rows.push(line_row(line)) }
  }

  rows.push(Row("Total", ["", "", dollars(bill.total)]))
  "{title}\n" + lay_out(rows, [:left, :right, :right, :right, :left]) + ceiling_note(bill, area)
}

fn line_row(line: Line) -> Row {
  var figures: List<Text> = [dollars(line.taxable), mills(line.billed_rate), dollars(line.tax)]
  if line.billed_rate < line.levy.rate {
    figures.push("reduced from {mills(line.levy.rate)} mills")
  }

  Row("  {line.levy.name}", figures)
}

fn ceiling_note(bill: Bill, area: TaxArea) -> Text {
  limit = area.rate_ceiling else return ""
  "Levies under the {mills(limit)}-mill ceiling ask for {mills(bill.requested_rate)} mills.\n"
}

fn changes_section(title: Str, comparison: Comparison) -> Text {
  var rows = comparison.changes.map(change => Row(change.district, [signed_dollars(change.amount)]))
  rows.push(Row("Total", [signed_dollars(comparison.cost)]))
  "{title}\n" + lay_out(rows, [:left, :right])
}

fn ending(area: TaxArea, proposal: Proposal, comparison: Comparison) -> Text {
  replacement = comparison.replacement else return new_levy_ending(area, proposal, comparison)
  replacement_ending(area, proposal, comparison, replacement)
}

fn new_levy_ending(area: TaxArea, proposal: Proposal, comparison: Comparison) -> Text {
  cost = comparison.cost
  var verdict: Text = if cost > 0 {
    "The proposal would add {dollars(cost)} to this year's bill.\n"
  } else if cost < 0 {
    "The proposal would take {dollars(cost)} off this year's bill.\n"
  } else {
    "The proposal wouldn't change this year's bill.\n"
  }

  if passing_is_only_rounding(
    area, proposal, comparison.without_proposal, comparison.with_proposal,
  ) {
    verdict.add(rounding_note)
  }

  if cost == comparison.proposed_tax { return verdict }
  verdict
    + "Its own tax is {dollars(comparison.proposed_tax)}, but the ceiling reduces other levies to make room for it.\n"
}

fn replacement_ending(
  area: TaxArea,
  proposal: Proposal,
  comparison: Comparison,
  replacement: Replacement,
) -> Text {
  var output = "If it passes, you'd pay {against_today(replacement.if_passes)}.\n"
  if passing_is_only_rounding(area, proposal, replacement.today, comparison.with_proposal) {
    output.add(rounding_note)
  }

  output.add("If it fails, you'd pay {against_today(replacement.if_fails)}.\n")
  if failing_is_only_rounding(area, proposal, replacement.today, comparison.without_proposal) {
    output.add(rounding_note)
  }

  for name in replacement.lost_exemptions {
    output.add(printable_line("The exemption \"{name}\" wouldn't cover the new levy."))
  }

  output
}

fn against_today(change: Usd) -> Text {
  if change == 0 { return "the same as at today's rates" }
  direction = if change > 0 { "more" } else { "less" }
  "{dollars(change)} {direction} than at today's rates"
}
