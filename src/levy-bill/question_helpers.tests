// The examples, and ways to make other questions from them, for the command's tests to share.
import json
import levy_bill { Comparison, Replacement }
import ./answers { answer }

pub const maple_street_question: Str = embed "../../examples/maple-street.json"
pub const maple_street_report: Str = embed "../../examples/maple-street.txt"
pub const maple_street_answer: Str = embed "../../examples/maple-street.answer.json"
pub const replacement_question: Str = embed "../../examples/replacement.json"
pub const replacement_report: Str = embed "../../examples/replacement.txt"

pub const operating_expires = `{ "levy": "Operating", "expires": true }`

// A question that's kept as JSON, so that it can hold mistakes too. Its methods name a field by a
// path such as "area.districts.2.name", and take a value as JSON text.
pub type Input { tree: json.Tree }

pub fn maple_street() -> Input { Input { tree: parse(maple_street_question) } }

pub fn Input.set(take self, path: Str, value: Str) -> Input {
  if not @tree.put_at(path.split('.').list(), parse(value)) { panic("the field can't be set") }
  self
}

pub fn Input.add_to(take self, path: Str, item: Str) -> Input {
  if not @tree.push_at(path.split('.').list(), parse(item)) { panic("the field isn't a list") }
  self
}

pub fn Input.without(take self, path: Str) -> Input {
  if @tree.remove_at(path.split('.').list()) is none { panic("the field isn't there") }
  self
}

pub fn Input.with_improvements(take self, amount: Str) -> Input {
  @set("property.improvements", amount)
}

pub fn Input.proposing(take self, name: Str, rate: Str) -> Input {
  @set("proposal.levy.name", "\"{name}\"").set("proposal.levy.rate", rate)
}

pub fn Input.replacing(take self, levies: [Str]) -> Input {
  @set("proposal.replaces", "[{levies.join(", ")}]")
}

pub fn Input.text(self) -> Text { @tree.json() }

pub fn Input.report(self) -> Text { answer(@text(), false) }

pub fn Input.json_answer(self) -> Text { answer(@text(), true) }

pub fn Input.comparison(self) -> Comparison { json.decode_strict<Comparison>(@json_answer()) }

pub fn Input.replacement(self) -> Replacement {
  @comparison().replacement else panic("the proposal replaces a levy")
}

fn parse(text: Str) -> json.Tree {
  json.Tree.read_json(text) else panic("a test's JSON is valid")
}
