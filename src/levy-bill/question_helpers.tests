// The examples, and ways to make other questions from them, for the command's tests to share.
import json
import levy_bill { Comparison }
import ./answers { answer }

pub const example: Str = embed "../../examples/maple-street.json"
pub const example_report: Str = embed "../../examples/maple-street.txt"
pub const example_answer: Str = embed "../../examples/maple-street.answer.json"

pub const replacement: Str = embed "../../examples/replacement.json"
pub const replacement_report: Str = embed "../../examples/replacement.txt"

pub const operating_expires = `{ "levy": "Operating", "expires": true }`

// Returns the example with another proposal, which is under the ceiling.
pub fn replacing(name: Str, rate: Str, replaces: Str) -> Text {
  example.replace(
    `"levy": { "name": "Technology", "rate": 3,`,
    "\"replaces\": [{replaces}], \"levy\": \{ \"name\": \"{name}\", \"rate\": {rate},",
  )
}

pub fn improved(question: Str, improvements: Str = "40000") -> Text {
  question.replace(`"exemptions":`, "\"improvements\": {improvements}, \"exemptions\":")
}

pub fn valued_at(market_value: Str) -> Text { example.replace("300000", market_value) }

pub fn comparison_for(question: Str) -> Comparison {
  json.decode_strict<Comparison>(answer(question, true))
}
