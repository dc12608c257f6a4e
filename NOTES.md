# Notes

## Rules that must always hold
These are in the words of the property's owner.

1. My assessment is never above what my property is worth. Apart from my improvements, it never grows by more than the cap. A last assessment of 0 gives me the same answer as none.
2. Improvements never lower my assessment, or raise it by more than their value.
3. An exemption reduces only the levies that it covers, and never makes a value negative.
4. The levies under the ceiling never exceed it together, in rate or in dollars. They're reduced only when they would, and then all in the same proportion. A levy outside the ceiling is charged at its full rate.
5. The districts' amounts add up to my bill, to the cent.
6. The cost that I'm shown is the difference between my bills if the proposal passes and if it fails, and the changes for the districts add up to it.
7. Passing raises another levy's tax over failing, or costs more than its own tax, only if it leaves less asked under the ceiling. That takes ending a levy that wasn't expiring. It changes a levy that stays only if that one is under the ceiling, and passing changes what's asked there.
8. Renewing one levy at its rate, on its side of the ceiling, under any name, never costs me more than today's rates do, and leaves every other tax as today.
9. I'm told of every exemption that I'd lose, and of no other.
10. No exemption is counted twice or lost because a name is repeated or unknown, or because it covers nothing. Such a question is refused, so each exemption in one that's answered names at least one district or levy that's there or is proposed. A proposal that replaces a levy twice, or one that its district doesn't list, is refused too. Every other question is answered, unless the totals of any of its bills are too large to hold.
11. If I entered improvements above 0, the report gives their whole amount, once. When it says "That includes" that amount, my assessment is exactly that much more than it would be without them.
12. The report blames rounding only when, with no rates or taxes rounded, the two bills that it's comparing would be equal.

## Other rules

### The bill
- Improvements may be more than the market value.
- The ceiling is on the sum of the rates, and takes no account of exemptions. So a levy that an owner is exempt from still uses up room under it, and a proposal can *lower* that owner's bill.
- The cents that are left over from rounding taxes down aren't handed out. A county that rounds to the nearest cent may bill a cent more for each levy.
- Exemptions add up, so two of 50% leave nothing to tax. One that covers the same levy twice is taken once.
- An exemption that names every one of a district's levies doesn't lower the district's own taxable value.

### Replacing levies
- A replaced levy of 0 mills counts like any other, so an exemption that names all the replaced levies but that one can be lost.
- An exemption is reported as lost even if it takes nothing off, or if other exemptions leave nothing to tax.
- When levies are merged, the new levy's exact name can decide whether an exemption covers it. One that names only "Operating" covers all of a merged levy named "Operating". The new levy may be named "operating" instead, but under that or any other name the exemption is lost.
- A district whose levies have all ended stays on the bill, with no lines and a total of 0.

### What's accepted and what's refused
- An exemption or a proposal has to spell a district or a levy exactly as it's listed, and a blank name is accepted. Names that only look alike aren't repeats. They're different if one has an invisible character, another kind of apostrophe or dash, or a doubled or no-break space inside it. So are the Turkish "Işık" and "IŞIK".
- `calculate` knows of no proposal, so it refuses an exemption that names a levy which is only proposed.
- A mistake in `replaces` is reported ahead of a clash with the new levy's name, and that's reported ahead of any mistake in the exemptions.
- A null `last_assessment`, `assessment_cap` or `rate_ceiling` means the same as leaving it out. Apart from those and the `levy` in `covers`, a null field is refused, even an optional one such as `improvements`.
- A number may have an exponent or be in quotes, but not both.
- The command reads one JSON document in UTF-8, which may begin with a byte order mark. It refuses a field that's given twice.

### The report
- The report shows the taxable values, and doesn't list the exemptions that it took.
- A name that takes more than 60 characters, counting a levy's indent of 2, gets a line to itself, above its figures.
- A control character in a name is printed as U+FFFD, the replacement character. The JSON keeps each name as it was given.
