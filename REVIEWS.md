# Reviews
The owner has settled the points in the two reviews of 2027-01-08. The first one's points 1 and 2, and the second one's point 5, changed the report's opening lines. The second one's points 1 and 2 changed README.md. No other point changes what the program does.

## 2027-01-08, at 04bc9f6
**No bug was found.**

### What was tried
- 10,000 random questions through the built command, against a new model in exact fractions, written from the README. They mixed improvements, caps, exemptions, ceilings, ties and replacements. Every JSON field and every word of the report agreed.
- The ticket's cases, improvements a cent either side of the market value, and the largest amount that can be held.
- Odd JSON: exponents, quoted and oversized numbers, nulls, repeated and misspelled fields, a byte order mark, bad UTF-8, a file cut short or given twice, and the command's own output. Each was read rightly or refused.
- Odd names: blank, a megabyte long, "Total", and with line breaks, escapes or direction marks.
- The library from another project, changing only `improvements`. A negative one panics, as the README says.
- Size: 200,000 districts took 2 s. 10,000 levies with an exemption each took 1 to 4 s, and 20,000 up to 10 s.

### For the owner to decide
None of these breaks a rule in README.md or NOTES.md, but each could mislead a resident, with no warning. Each is a change to examples/maple-street.json, where the proposal costs $144.60, unless it names another file.

1. **A market value from before the work loses the improvements.** With `market_value` 200000 and `improvements` 40000, the assessment is $200,000, the cost is $141.60, and the report doesn't mention improvements. "Added in full", as the ticket has it, gives $240,000 and $161.60. This is the open question in NOTES.md. If the market value is to stop them, should the report say that it did?
2. **The line on improvements can be too low even when the market value is right.** With `market_value` 200000 and no improvements, the assessment is $200,000. Build a $40,000 garage, and enter 240000 and 40000, as the README says to. The assessment rises by $40,000, which is right, but the report says "That includes $34,000.00 for improvements." Should it say $40,000?
3. **What's entered twice under different names counts twice.** A second Homestead named "Homestead exemption", or "Homestead" with a zero-width space after it, makes the cost $186.20. A second "Fire" with that space makes it $40.52. The report doesn't list the exemptions that it took. Should it, and should invisible characters be ignored in names?
4. **`"levy": null` in `covers` means the whole district.** In place of "Operating", it exempts the bond and the proposal too, and the cost is $82.20. The README doesn't give that form. Should it be refused?
5. **A placeholder is taken at its word.** With `rate_ceiling` 0 meant as "no ceiling", or a nominal `last_assessment` of 1, the report says "The proposal wouldn't change this year's bill." Should either get a warning?
6. **A new levy can lower an exempt owner's bill.** Add an exemption of 100% from Schools, and the proposal takes $169.80 off, because school levies that this owner doesn't pay still use up room under the ceiling. Is that your state's rule?
7. **Percentages add up.** Two exemptions of 50% from Schools leave it nothing to tax, where taking one after the other would leave $51,500. Is that your state's rule?
8. **The case of a merged levy's name changes its cost.** In examples/replacement.json, naming the new levy "Operating" keeps Homestead, and the cost is $732.50. "operating" loses it, as the report says, and the cost is $875.50. The ticket settles that the name can decide this. Should its case?

## 2027-01-08, a second review, at 097fe1f
**No bug was found.** This one looked where the review above didn't.

### What was tried
- 3,000 random questions, with the answers compared with each other. Shuffling every list changed no amount, nor did entering the assessment directly. Renewing a levy that had passed cost what it first did, and repealing it gave that back. Each of the 385 changes blamed on rounding was within the README's bound.
- The same questions from another project. `calculate` gave `compare`'s bill at today's rates, the cost was the command's, and each question and answer read back from its JSON unchanged.
- 1,128 edits that left out a field or gave it another type or value, and 5,000 spellings of numbers. None was misread. A quoted number is refused if it has an exponent.
- Every Unicode character in short and long names, and 1,500 replacements whose names mixed quotes, backslashes and control characters. The JSON kept each name, and the report was always printed. Also 5,243 pairs of names that differ in case or encoding (see point 6).
- Links, a folder, a named pipe, input that stalls for 12 s, UTF-16, CR LF, odd file names, closed streams and a full disk. Each gave the right bill or exit code.
- Size: 10,000 exemptions that each cover all of 10,000 replaced levies took 3 s.

### For the owner to decide
These add to the eight above, and each could also mislead a resident. Each is a change to examples/maple-street.json, where the proposal costs $144.60.

1. **An exemption that begins with a renewal also lowers today's bill, if the levy keeps its name.** Renew Operating, which expires, at 5 mills, and add a $50,000 exemption that names the new levy. If that's "Operating 2027", passing costs "$250.00 less than at today's rates". If it's "Operating", passing costs "the same", and failing saves $650.00 and not $900.00. Should there be a way to name only the new levy?
2. **Where only a fraction of value is assessed, improvements have to be scaled too.** The README says so only of `market_value`. At 35%, with `market_value` 119000 and `last_assessment` 70000, a $40,000 garage entered as 40000 makes the assessment $112,100, and the cost $97.65. Entered as 14000, those are $86,100 and $84.65. Should the README say which to enter?
3. **Only the command refuses a misspelled field.** A program that reads the library's types with `json.decode`, and not `json.decode_strict`, gets a cost of $618.00 for `rate_celing`, and $103.00 for `exemption`. Should "Using the library" warn of that?
4. **Replacing a levy of 0 mills can lose an exemption.** Renewing Operating at 5 mills as "Renewal" costs the same as today. If it also replaces a paid-off levy that's listed at 0 mills, it costs $130.00 more, and the report says only that Homestead is lost. Should such a levy count?
5. **A cap that's entered as a fraction is accepted.** With 0.03 meant as 3%, the assessment is $200,060, and the cost is $141.62. The report never gives the cap's percentage. Should it?
6. **More names that read alike aren't counted as repeats,** as in the first review's point 3. Homestead entered as both "Veteran's" and "Veteran’s" makes the cost $186.20. A hyphen and a dash differ too, as do a space and a doubled or no-break one inside a name. The only difference of case that got through is the Turkish one, as in "Işık" and "IŞIK", which `unicode.name_key` documents.
7. **A ceiling that's nearly full can show a saving that's only rounding.** With no exemptions and Fire at 1.999999 mills, "The proposal would take $0.01 off this year's bill", with no line on rounding. The README names this gap. Is a cent worth a line?
