# School Levy Tax Bill

This library shows what a proposed school levy would cost one house. It builds the property's tax bill with and without the proposal, across every district that contains the property, and shows what each district gains or loses. A proposal may add a new levy, or [renew or replace old ones](#renewing-or-replacing-levies). The library is written in Stet, and comes with [a small command](#using-the-command), `levy-bill`, that drives it.

## Terms
- A **district** is a body that taxes the property, such as a county or a school district. A **levy** is one of its taxes.
- A levy's rate is in **mills**, which are dollars for each $1,000 of taxable value. So 5 mills on $200,000 is a tax of $1,000.
- The **assessment** is the property's value for this year's taxes. The **cap** is the percentage by which it may grow in a year, so it can be below the market value.
- An **exemption** takes dollars or a percentage off the assessment, for the levies that it covers. What's left is a levy's **taxable value**.
- The **ceiling** is the most mills that the levies under it may charge together. If they ask for more, all of them are reduced in proportion, so a new levy can take money from other districts. A levy outside the ceiling is charged in full.

## Using the library
Add it to your project, where DIR is this folder and `civic` is any scope that you choose:

    stet add DIR civic/levy_bill

Save this as your project's src/main.stet, and run it with `stet run src/main.stet`:

```stet
import civic/levy_bill { District, Levy, Property, Proposal, TaxArea }

fn main() {
  house = Property { market_value: 300_000, last_assessment: 200_000 }
  operating = Levy { name: "Operating", rate: 5, is_under_ceiling: true }
  schools = District { name: "Schools", levies: [operating] }
  area = TaxArea { districts: [schools], assessment_cap: 3, rate_ceiling: 10 }
  gym = Levy { name: "New gym", rate: 1.5, is_under_ceiling: false }

  comparison = levy_bill.compare(house, area, Proposal { district: "Schools", levy: gym })
  Console.print("{comparison.cost}")  // 309.00
}
```

It prints 309.00. The 3% cap holds the assessment to $206,000, and the gym's 1.5 mills on that come to $309.

- `compare(property, area, proposal)` takes [a question](#the-question), and returns [both bills and what changes between them](#the-answer).
- `calculate(property, area)` returns one bill.

Each checks the names, and can fail with a `NameError` or `TooLarge`. [levy_bill.stet](levy_bill.stet) lists all that you can import.

If your program reads the library's types from JSON, use `json.decode_strict`. `json.decode` silently ignores a misspelled field, so `rate_celing` would mean that there's no ceiling.

The time that a call takes grows with the number of levies times the number of things that the exemptions cover, and 10,000 of each take a few seconds. So limit the size of a question that comes from a stranger.

## Using the command
The command reads a question as JSON, and prints a report for a resident to read. In this folder, run:

    stet build src/levy-bill/main.stet -o tmp/levy-bill
    tmp/levy-bill examples/maple-street.json

That prints [both bills in full](examples/maple-street.txt), and ends:

    Change by district
    County   -$108.00
    Fire      -$61.80
    Schools  +$314.40
    Total    +$144.60

    The proposal would add $144.60 to this year's bill.
    Its own tax is $494.40, but the ceiling reduces other levies to make room for it.

With no file it reads standard input, and `--json` prints [the same bills as JSON](examples/maple-street.answer.json). It exits with 1 for a mistake in the input, 2 for a wrong option or a file that it can't read, and 3 if output was lost.

## How a bill is worked out
1. The assessment is the market value, or last year's assessment grown by the cap if that's less. With no cap or no last assessment, it's the market value. Any [improvements](#improvements) are counted next.
2. A levy's taxable value is the assessment less the exemptions that cover it, and at least 0. A percentage is of the whole assessment.
3. If the rates under the ceiling add up to more than it, each is multiplied by the ceiling over their sum.
4. Each tax is the taxable value times the billed rate.

Every step [rounds](#rounding) in the owner's favor, to a cent or a millionth of a mill. [NOTES.md](NOTES.md) has the other rules to check against your state's law.

## The question
The library's types and the command's JSON have the same fields. For the command, start from a copy of [the example](examples/maple-street.json). Dollars have up to 2 decimal places, percentages 4 and rates 6. Nothing may be negative.

| Field | Meaning |
|-|-|
| `property.market_value` | The value before any cap. [Scale it](#where-only-a-fraction-of-value-is-assessed) where only a fraction of value is assessed. |
| `property.last_assessment` | Optional. Leave it out for a new house, or if a sale resets the cap. Exactly 0 means the same as leaving it out, and any amount above 0 is taken at its word. |
| `property.improvements` | Optional. The value of [what's been built](#improvements) since the last assessment. |
| `property.exemptions` | Optional. Each has a `name`, `takes_off` (`{"dollars": 26000}` or `{"percent": 50}`) and `covers`, a list of at least one `{"district": …}` or `{"district": …, "levy": …}`. `"levy": null` means the whole district. An exemption may name the proposed levy, and one that covers a whole district covers that district's proposal too. |
| `area.assessment_cap` | Optional. The percentage by which an assessment may grow in a year, so 3% is 3 and not 0.03. 0 is taken at its word, and allows no growth, so leave it out if there's no cap. Where the cap holds the assessment down, the report gives its percentage. |
| `area.rate_ceiling` | Optional. The most that the levies under the ceiling may charge together. 0 is taken at its word, and lets them charge nothing, so leave it out if there's no ceiling. |
| `area.districts` | Each has a `name` and `levies`. A levy has a `name`, a `rate` and `is_under_ceiling`. |
| `proposal` | A new `levy`, and the `district` that asks for it. |
| `proposal.replaces` | Optional. Levies of that district that the new one renews, raises or replaces. Each needs both `levy`, its name exactly as it's listed, and `expires`. |

Repeated names, a levy that's replaced twice, names that match nothing and exemptions that cover nothing are refused. The command refuses unknown fields too. Two names are a repeat even if they differ in case, in spaces at their ends or in how an accent is encoded, so "County" and "county " can't both be listed. Repeats are found only by name, so an exemption, a district or a levy that's entered under two different names counts twice.

### Improvements
The cap doesn't hold back the value of what's been built since the last assessment. Both `compare` and `calculate` add `improvements` after the cap, up to the market value. **Include the work in `market_value` too,** since an assessment never passes that. Improvements of 0 mean the same as leaving them out.

If improvements are above 0, the report has one line on them, with the whole amount that was entered. An assessment that's below the market value includes all of it:

    Market value $300,000.00
    Assessed at $246,000.00, held down by the 3% assessment cap
    That includes $40,000.00 for improvements.

The input can't say whether the market value includes the work, and one from before it can give too low a bill. So if the assessment equals the market value, for any reason, the line is:

    That's the full market value, which should include $40,000.00 for improvements.

The library's `assessed_improvements(property, area)` returns what the improvements add to the assessment at the same market value. If the work raised the market value too, it may have added more than that call says, so that isn't the figure that the report shows.

### Where only a fraction of value is assessed
Scale both `market_value` and `improvements` by that fraction. Give `last_assessment` as the county assessed it, since it's already scaled. At 35%, a $340,000 house that includes a new $40,000 garage, and was last assessed at $70,000, has a `market_value` of 119000, `improvements` of 14000 and a `last_assessment` of 70000. An exemption's `dollars` come off the assessment, so if yours is stated in market value, scale it too.

### Renewing or replacing levies
A proposal lists the levies that the new one takes the place of:

    "replaces": [{ "levy": "Operating", "expires": true }, { "levy": "Bond", "expires": false }]

If the proposal passes, all of these end, and the new levy comes last in its district. If it fails, only those that expire end. The new levy may share a name with one that it replaces, but with no other of its district's. An empty list is the same as none.

An exemption covers the new levy exactly when it names the whole district, the new levy's name, or every levy that's replaced. It's still taken only once. One that names a replaced levy, and doesn't cover the new one, is *lost*. An exemption may name a levy that's on only some of the bills.

If the old and the new levy share a name, the input can't say which one is meant, so an exemption that names it covers both. One that should begin with the renewal would then lower the bill at today's rates too, and hide the saving. **To exempt only the new levy, give it a name of its own,** such as "Operating 2027", and use that name in the exemption.

A replacement has three bills on the same assessment: at today's rates, if it fails and if it passes. [The report](examples/replacement.txt) for [this example](examples/replacement.json) ends:

    If it passes, you'd pay $24.50 less than at today's rates.
    If it fails, you'd pay $900.00 less than at today's rates.
    The exemption "Homestead" wouldn't cover the new levy.

## The answer
`compare` returns these fields, and `--json` prints them. Every field but `replacement` is always there. Dollars have 2 decimal places, and rates 6.

| Field | Meaning |
|-|-|
| `without_proposal`, `with_proposal` | The bills if it fails and if it passes. Each has `assessed`, `districts`, a `total`, and the `requested_rate` that the levies under the ceiling ask for together. |
| a bill's `districts` | Each has a `name`, `lines`, a `total`, and what's `taxable` after the exemptions that name the whole district. |
| a district's `lines` | Each has the `levy` as it was given, its own `taxable` value, its `billed_rate` and its `tax`. The proposed levy comes last. |
| `changes` | For each `district`, the `amount` that it gains. A loss is negative. |
| `proposed_tax` | What the proposed levy itself charges. |
| `cost` | The bill if it passes, less the bill if it fails. That can be negative. |
| `replacement` | Only if a levy is replaced. It has `today`, the bill at today's rates; `if_passes` and `if_fails`, which are the totals with and without the proposal, each less today's total; and `lost_exemptions`, their names in the order given. |

### Rounding
Where the ceiling is already full, a proposal can move a bill either way through rounding alone. For each levy, that's up to a cent, and another for each $10 million of taxable value.

The report follows its verdict, or either of a replacement's "If" lines, with "The ceiling is already full, so that change comes only from rounding." exactly when all of these are so of the two bills that the line compares:
- Their totals differ.
- The area has a ceiling, and on both bills the levies under it ask for that much or more. A ceiling that's only nearly full gets no such line.
- Every levy that ends or begins between them is under the ceiling.
- All the levies under the ceiling, on both bills, have the same taxable value.

## What's proved
These hold of what `compare` and `calculate` return, for every input.

**The bill**
- An assessment is never above the market value, and a property that's worth something is never assessed at 0.
- With no cap or no last assessment, the assessment is the market value, whatever was built. A last assessment of 0 gives the same answer as none.
- Otherwise, apart from improvements, an assessment never grows by more than the cap. It's the most that both the cap and the market value allow. Improvements are then added, up to the market value.
- At the same market value, entering improvements never lowers an assessment, or raises it by more than their value. On every bill, the rise is just what `assessed_improvements` returns.
- An exemption reduces only the levies that it covers, and never makes a value negative. One more exemption never raises a tax.
- The levies under the ceiling never exceed it together, either in rate or in dollars on the assessment. Those outside it keep their full rates.
- Rates are reduced only if they would exceed the ceiling, and then in proportion. Together, the reduced rates fall short of it by at most a millionth of a mill for each levy on the bill.
- Each tax is its taxable value times its billed rate, rounded down. The taxes add up to their district's amount, and the districts' amounts to the bill, exactly.

**The proposal**
- The cost is the difference between the bills if it passes and if it fails, and the districts' changes add up to it.
- A proposal can cost more than the new levy's own tax, or make another levy's tax higher than if it failed, only by lowering the total rate asked for under the ceiling. To do that, it has to replace a levy that wasn't expiring.
- A levy that isn't replaced charges the same whether the proposal passes or fails, unless it's under the ceiling and the total rate asked for there changes.

**A renewal or a replacement**
- Each of the three bills has just the levies that it should, and `if_passes` and `if_fails` are the differences from today's.
- If a proposal renews one levy and changes nothing but perhaps its name, the bill if it passes is never more than today's, and every other tax stays as it is today.
- The new levy's taxable value is lowered once by each exemption that names its district, its name or every replaced levy, and by no other.
- `lost_exemptions` has each exemption that covers a replaced levy today and wouldn't cover the new one, in the order given, and no other.

**What's answered and what's refused**
- You get a `NameError` exactly when two districts, two exemptions or two of a district's levies share a name, when an exemption's `covers` is empty, when a levy is replaced twice, or when an exemption or the proposal names something that isn't there. The mistake that the error describes is really in the input.
- The proposed levy counts as one of its district's, but may share a name with one that it replaces.
- Repeats are found only by name, as Stet's `unicode.name_key` compares them.
- Every question that gets no `NameError` is answered, unless a bill's total passes about $92 quadrillion, or the rates under the ceiling about 9 trillion mills. Neither can happen if all the rates, with the proposal's, come to at most 1,000 mills.
- Both calls finish, and neither crashes unless memory runs out.

Three things are also proved of the command's report:
- If improvements are above 0, the opening lines give their whole amount.
- When the line on improvements says "That includes" an amount, the assessment is exactly that much more than without them. That holds whether the work added all of its value to the market value, some of it or none.
- The command decides to blame rounding only when, with no rates or taxes rounded, the two bills that it's comparing would be equal.

## What's checked at run time
No number in the question may be negative, and no exemption may be more than 100%. The command refuses such input. In your own code, making such a value panics.

## What's only tested
- Reading JSON, the fields of `--json`, the rest of the report, the wording of the refusals and each exit code have tests, but no proofs.
- The two proofs about the report's line on improvements rely on two things that are only tested. One is how an amount is written in dollars, and the other is that the report opens with the lines for the bill at today's rates. That the amount is given just once is also only tested.
- Tests check that the report has the line on rounding once the command has decided to blame it, and has it whenever it should.
- Tests check that names which differ in case, in spaces at their ends or in how an accent is encoded count as repeats.
- Tests check that the order of the input changes no amount.
- A script checks that another project can add the library and run the example above.

The bills and the lost exemptions are also compared with a separate plain model on generated inputs, and a script runs 10,000 districts, and a replacement of 10,000 levies, through the command.

To check all of this, run `stet prove --thorough` and then `stet test --thorough --scripts`. [AGENTS.md](AGENTS.md) says where each rule is in the code.
