# Reviews

## 2027-01-08, at 04bc9f6
**No bug was found.**

### What was tried
- 10,000 random questions through the built command, against a new model in exact fractions, written from the README. They mixed improvements, caps, exemptions, ceilings, ties and replacements. Every JSON field and every word of the report agreed.
- The ticket's cases, improvements a cent either side of the market value, and the largest amount that can be held.
- Odd JSON: exponents, quoted and oversized numbers, nulls, repeated and misspelled fields, a byte order mark, bad UTF-8, a file cut short or given twice, and the command's own output. Each was read rightly or refused.
- Odd names: blank, a megabyte long, "Total", and with line breaks, escapes or direction marks.
- The library from another project, changing only `improvements`. A negative one panics, as the README says.
- Size: 200,000 districts took 2 s. 10,000 levies with an exemption each took 1 to 4 s, and 20,000 up to 10 s.

### For the owner to decide
None of these breaks a rule in README.md or NOTES.md, but each could mislead a resident, with no warning. Each is a change to examples/maple-street.json, where the proposal costs $144.60, unless it names another file.

1. **A market value from before the work loses the improvements.** With `market_value` 200000 and `improvements` 40000, the assessment is $200,000, the cost is $141.60, and the report doesn't mention improvements. "Added in full", as the ticket has it, gives $240,000 and $161.60. This is the open question in NOTES.md. If the market value is to stop them, should the report say that it did?
2. **The line on improvements can be too low even when the market value is right.** With `market_value` 200000 and no improvements, the assessment is $200,000. Build a $40,000 garage, and enter 240000 and 40000, as the README says to. The assessment rises by $40,000, which is right, but the report says "That includes $34,000.00 for improvements." Should it say $40,000?
3. **What's entered twice under different names counts twice.** A second Homestead named "Homestead exemption", or "Homestead" with a zero-width space after it, makes the cost $186.20. A second "Fire" with that space makes it $40.52. The report doesn't list the exemptions that it took. Should it, and should invisible characters be ignored in names?
4. **`"levy": null` in `covers` means the whole district.** In place of "Operating", it exempts the bond and the proposal too, and the cost is $82.20. The README doesn't give that form. Should it be refused?
5. **A placeholder is taken at its word.** With `rate_ceiling` 0 meant as "no ceiling", or a nominal `last_assessment` of 1, the report says "The proposal wouldn't change this year's bill." Should either get a warning?
6. **A new levy can lower an exempt owner's bill.** Add an exemption of 100% from Schools, and the proposal takes $169.80 off, because school levies that this owner doesn't pay still use up room under the ceiling. Is that your state's rule?
7. **Percentages add up.** Two exemptions of 50% from Schools leave it nothing to tax, where taking one after the other would leave $51,500. Is that your state's rule?
8. **The case of a merged levy's name changes its cost.** In examples/replacement.json, naming the new levy "Operating" keeps Homestead, and the cost is $732.50. "operating" loses it, as the report says, and the cost is $875.50. The ticket settles that the name can decide this. Should its case?
