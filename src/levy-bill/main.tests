// These tests run the real main on a simulated machine. Those that need no files, streams or exit
// codes are in answers.tests.
import json
import levy_bill { Comparison, Proposal }
import server/scenarios { CommandResult, run_command, start_command }
import ./question_helpers {
  maple_street, maple_street_answer, maple_street_question, maple_street_report, operating_expires,
  replacement_question, replacement_report,
}
import ../samples { house, limited, town }

fn with_tool(scene: fn()) {
  scenarios.run(main, autostart: false, files: [("house.json", maple_street_question)], scene)
}

// The command explains the mistake, prints no bill and exits with 1.
fn expect_refusal(input: Str, message: Str, arguments: Str = "") {
  with_tool(() => {
    expect run_command(arguments, input: input)
      == CommandResult { exit_code: 1, stderr: "levy-bill: {message}\n" }
  })
}

// Answers.

test "the example's report" with scenarios {
  with_tool(() => {
    expect run_command("house.json") == CommandResult { stdout: maple_street_report }
  })
}

// Other programs read these names, so the text is compared, and not what it decodes to.
test "the example's JSON" with scenarios {
  with_tool(() => {
    expect run_command("--json house.json") == CommandResult { stdout: maple_street_answer }
  })
}

test "the JSON output is the library's comparison" with scenarios {
  proposal = Proposal { district: "Schools", levy: limited("Technology", 3) }
  with_tool(() => {
    from_file = run_command("--json house.json")
    expect json.decode_strict<Comparison>(from_file.stdout)
      == levy_bill.compare(house(), town(), proposal)
    expect run_command("--json", input: maple_street_question)
      == CommandResult { stdout: from_file.stdout }
  })
}

test "a replacement's report" with scenarios {
  with_tool(() => {
    expect run_command("", input: replacement_question)
      == CommandResult { stdout: replacement_report }
  })
}

// Mistakes in the input.

// Each row gives one of Maple Street's fields a wrong value.
table Mistake      | field: Str                            | value: Str           | message: Str {
  negative         | "property.market_value"               | "-1"                 | `"property.market_value": must be at least 0`
  part_of_a_cent   | "property.market_value"               | "1.005"              | `"property.market_value": must have at most 2 digits after the point`
  quoted_exponent  | "property.market_value"               | `"3e5"`              | `"property.market_value": isn't valid`
  null_work        | "property.improvements"               | "null"               | `"property.improvements": is null`
  negative_work    | "property.improvements"               | "-1"                 | `"property.improvements": must be at least 0`
  tiny_work        | "property.improvements"               | "0.001"              | `"property.improvements": must have at most 2 digits after the point`
  over_100_percent | "property.exemptions.0.takes_off"     | `{ "percent": 101 }` | `"property.exemptions[0].takes_off.percent": must be 0 to 100`
  unknown_levy     | "property.exemptions.0.covers.1.levy" | `"Op\u001b"`         | `the exemption "Homestead" covers "Op\x1b", which isn't a levy of "Schools"`
  huge_rate        | "area.districts.2.levies.0.rate"      | "9223372036854"      | "the values or rates are too large to add up exactly"
}

test "a mistake in the input is explained, and no bill is printed" with scenarios {
  mistake = each(Mistake.all)
  expect_refusal(maple_street().set(mistake.field, mistake.value).text(), mistake.message)
}

test "a misspelled field is refused" with scenarios {
  expect_refusal(
    maple_street_question.replace(`"rate_ceiling":`, `"ceiling":`),
    `"area": line 15: the name at column 5 isn't allowed here. Did you mean rate_ceiling?`,
  )
}

test "a missing field is refused" with scenarios {
  question = maple_street().without("area.districts.2.levies.1.is_under_ceiling")
  expect_refusal(question.text(), `"area.districts[2].levies[1].is_under_ceiling": is needed`)
}

test "an exemption that covers nothing is refused, whatever it takes off" with scenarios {
  question = maple_street()
    .set("property.exemptions.0.covers", "[]")
    .set("property.exemptions.0.takes_off.dollars", each("26000", "0"))
  expect_refusal(question.text(), `the exemption "Homestead" covers nothing`, each("", "--json"))
}

test "a mistake in a replacement is explained, and no bill is printed" with scenarios {
  twice = "{operating_expires}, {operating_expires}"
  (name, replaces, message) = each(
    (
      "Technology",
      `{ "levy": "General", "expires": true }`,
      `the proposal replaces "General", which isn't a levy of "Schools"`,
    ),
    (
      "Technology",
      `{ "levy": "operating", "expires": true }`,
      `the proposal replaces "operating", which isn't a levy of "Schools"`,
    ),
    ("Technology", twice[..], `the proposal replaces "Operating" twice`),
    ("Bond", operating_expires, `"Schools" has two levies named "Bond"`),
    ("Technology", `{ "levy": "Operating" }`, `"proposal.replaces[0].expires": is needed`),
    ("Technology", `{ "expires": true }`, `"proposal.replaces[0].levy": is needed`),
  )

  expect_refusal(maple_street().proposing(name, "3").replacing([replaces]).text(), message)
}

test "a mistake in `replaces` is told first, then a clash of names, then an exemption's"
    with scenarios {
  (name, replaced, message) = each(
    ("Bond", "Library", `the proposal replaces "Library", which isn't a levy of "Schools"`),
    ("Bond", "Operating", `"Schools" has two levies named "Bond"`),
    ("Renewal", "Operating", `the exemption "Homestead" covers nothing`),
  )

  question = maple_street()
    .set("property.exemptions.0.covers", "[]")
    .proposing(name, "3")
    .replacing(["\{ \"levy\": \"{replaced}\", \"expires\": true }"])
  expect_refusal(question.text(), message)
}

// Files, options and lost output.

test "a missing file" with scenarios {
  with_tool(() => {
    expect run_command("x")
      == CommandResult { exit_code: 2, stderr: "levy-bill: \"x\": no such file or folder\n" }
  })
}

test "a wrong option" with scenarios {
  with_tool(() => {
    expect run_command("--csv house.json")
      == CommandResult { exit_code: 2, stderr: "levy-bill: unknown option --csv (see --help)\n" }
  })
}

test "output that nobody reads is reported as lost" with scenarios {
  arguments = each("house.json", "--json house.json", "--help")
  with_tool(() => {
    tool = start_command(arguments, has_piped_output: true)
    tool.close_output()
    expect tool.wait_for_exit(10s) == 3
    expect tool.stderr().starts_with("levy-bill: the output is incomplete: ")
  })
}
