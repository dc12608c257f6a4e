// Writes the report's opening lines, on the market value, the assessment and any improvements.
import levy_bill { Bill, Property, Proposal, TaxArea }
import ./figures { dollars, percentage }
import ../comparisons { today_in }

pub fn opening_lines(property: Property, area: TaxArea, bill: Bill) -> Text {
  // Whatever an owner has built, they're shown the whole amount.
  claim if property.improvements > 0 {
    result.ends_with("{dollars(property.improvements)} for improvements.\n")
  }

  remark = if bill.assessed < property.market_value and area.assessment_cap is some(cap) {
    ", held down by the {percentage(cap)} assessment cap"
  } else {
    ""
  }

  "Market value {dollars(property.market_value)}\nAssessed at {dollars(bill.assessed)}{remark}\n"
    + improvements_note(property, bill)
}

// The input can't say whether the market value includes the work, so an assessment that reaches it
// can't be said to either.
fn improvements_note(property: Property, bill: Bill) -> Text {
  if property.improvements == 0 { return "" }
  amount = dollars(property.improvements)
  if bill.assessed < property.market_value {
    "That includes {amount} for improvements.\n"
  } else {
    "That's the full market value, which should include {amount} for improvements.\n"
  }
}

// What an assessment is said to include is just what it would lose without the improvements,
// however much of their value they added to the market value.
pub proof fn included_amount_is_the_rise(
  plain: Property,
  improved: Property,
  area: TaxArea,
  proposal: Proposal,
) {
  require plain == Property { ..improved, market_value: plain.market_value, improvements: 0 }
  require plain.market_value >= improved.market_value - improved.improvements
  claim if levy_bill.compare(plain, area, proposal) returns for_plain
      and levy_bill.compare(improved, area, proposal) returns for_improved {
    note = improvements_note(improved, today_in(for_improved))
    rise = today_in(for_improved).assessed - today_in(for_plain).assessed
    if note.starts_with("That includes") {
      note == "That includes {dollars(rise)} for improvements.\n"
    }
  }
}
