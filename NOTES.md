# Notes

## Rules that must always hold
1. A last assessment of 0 gives me the same answer as none. With any other, my assessment never grows by more than the cap. It's never above what my property is worth.
2. An exemption reduces only the levies that it covers, and never makes a value negative.
3. The levies under the ceiling never exceed it together, in rate or in dollars. They're reduced only when they would, and then all in the same proportion.
4. A levy outside the ceiling is charged at its full rate.
5. The districts' amounts add up to my bill, to the cent.
6. The cost that I'm shown is the difference between my two bills, and the changes for the districts add up to it.
7. A proposal never raises what I pay for any other levy.
8. No exemption is counted twice or lost because a name is repeated or unknown, or because it covers nothing. Such a question is refused, so each exemption in one that's answered names at least one district or levy that's there or is proposed. Every other question is answered, unless its totals are too large to hold.
9. The report blames rounding only when, with no rates or taxes rounded, my two bills would be equal.

## Other rules
- The ceiling is on the sum of the rates, and takes no account of exemptions. So a levy that an owner is exempt from still uses up room under it, and a proposal can *lower* that owner's bill.
- Taxes round down to the cent, and the leftover cents aren't handed out. A county that rounds to the nearest cent may bill a cent more for each levy.
- A district and each of its levies have their own taxable values. The district's is lowered only by exemptions that name the whole district, and not by one that names every one of its levies.
- Exemptions add up, and each percentage is of the whole assessment, so two of 50% leave nothing to tax. Two names are two exemptions, so one that's entered under both counts twice.
- A proposal only adds a levy, for now. For a renewal, leave the expiring levy out of the districts. For an increase, propose the difference under a new name, and add that name to each exemption that names the old levy.
- A name is repeated even if the two differ in case, in spaces at their ends or in how an accent is encoded, so "County" and "county " can't both be listed. An exemption or a proposal has to spell a district or a levy exactly as it's listed.
- A blank name is accepted, and an invisible character, such as a zero-width space, makes a name different.
- An exemption that covers the same levy twice is taken once.
- `calculate` knows of no proposal, so it refuses an exemption that names a levy which is only proposed.
- In the report, a name that takes more than 60 characters gets a line to itself, above its figures.
