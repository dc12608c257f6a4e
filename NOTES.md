# Notes

## Open questions about the spec
None.

## Rules that must always hold
1. A last assessment of 0 gives me the same answer as none. With any other, apart from my improvements, my assessment never grows by more than the cap. Even with them, it's never above what my property is worth.
2. An exemption reduces only the levies that it covers, and never makes a value negative.
3. The levies under the ceiling never exceed it together, in rate or in dollars. They're reduced only when they would, and then all in the same proportion.
4. A levy outside the ceiling is charged at its full rate.
5. The districts' amounts add up to my bill, to the cent.
6. The cost that I'm shown is the difference between my bills if the proposal passes and if it fails, and the changes for the districts add up to it.
7. Passing raises another levy's tax over failing, or costs more than its own tax, only if it leaves less asked under the ceiling. That takes ending a levy that wasn't expiring. It changes a levy that stays only if that one is under the ceiling, and passing changes what's asked there.
8. No exemption is counted twice or lost because a name is repeated or unknown, or because it covers nothing. Such a question is refused, so each exemption in one that's answered names at least one district or levy that's there or is proposed. A proposal that replaces a levy twice, or one that its district doesn't list, is refused too. Every other question is answered, unless the totals of any of its bills are too large to hold.
9. The report blames rounding only when, with no rates or taxes rounded, the two bills that it's comparing would be equal.
10. Renewing one levy at its rate, on its side of the ceiling, under any name, never costs me more than today's rates do, and leaves every other tax as today.
11. I'm told of every exemption that I'd lose, and of no other.
12. Improvements never lower my assessment, or raise it by more than their value.
13. If I entered improvements above 0, the report gives their whole amount, once.
14. When the report says "That includes" an amount for improvements, my assessment is exactly that much more than it would be without them.

## Other rules
- Improvements may be more than the market value, and aren't refused for it. `"improvements": null` is refused, as a null market value is.
- The ceiling is on the sum of the rates, and takes no account of exemptions. So a levy that an owner is exempt from still uses up room under it, and a proposal can *lower* that owner's bill.
- Taxes round down to the cent, and the leftover cents aren't handed out. A county that rounds to the nearest cent may bill a cent more for each levy.
- A district and each of its levies have their own taxable values. The district's is lowered only by exemptions that name the whole district, and not by one that names every one of its levies.
- Exemptions add up, and each percentage is of the whole assessment, so two of 50% leave nothing to tax. Two names are two exemptions, so one that's entered under both counts twice.
- An exemption is reported as lost even if it takes nothing off, or if other exemptions leave nothing to tax.
- A district whose levies have all ended stays on the bill, with no lines and a total of 0.
- A name is repeated even if the two differ in case, in spaces at their ends or in how an accent is encoded, so "County" and "county " can't both be listed. An exemption or a proposal has to spell a district or a levy exactly as it's listed.
- When levies are merged, the new levy's name can decide whether an exemption covers it. One that names only "Operating" covers all of a merged levy named "Operating", and is lost under any other name.
- A new levy named "operating" may replace "Operating", but an exemption that names "Operating" doesn't name the new levy. It carries over only if it names every levy that's replaced.
- A mistake in `replaces` is reported ahead of a clash with the new levy's name, and of any mistake in the exemptions.
- A blank name is accepted, and an invisible character, such as a zero-width space, makes a name different.
- An exemption that covers the same levy twice is taken once.
- `calculate` knows of no proposal, so it refuses an exemption that names a levy which is only proposed.
- In the report, a name that takes more than 60 characters gets a line to itself, above its figures.
