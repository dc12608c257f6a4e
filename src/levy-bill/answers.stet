// Answers a question that's written in JSON.
import json { Json }
import levy_bill { Property, Proposal, TaxArea }
import ./report

data Question is Json { property: Property, area: TaxArea, proposal: Proposal }

// Unknown fields are refused, since a misspelled "rate_ceiling" would otherwise mean no ceiling.
pub fn answer(input: [u8], as_json: Bool) -> Text {
  question = json.decode_strict<Question>(input)
  comparison = levy_bill.compare(question.property, question.area, question.proposal)
  if as_json { return json.pretty(json.encode(comparison)) + "\n" }
  report.render(question.property, question.area, question.proposal, comparison)
}
