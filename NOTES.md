# Notes

## Open questions about the spec
SPEC.md names no state, and states differ. These are the choices made here.

1. **Is the ceiling on rates or on dollars?** It's one ceiling on the sum of the rates, and it takes no account of exemptions. So a levy that an owner is exempt from still uses up room under the ceiling, and a proposal can *lower* that owner's bill. The cost is then negative.
2. **Which way is a tax rounded?** Down to the cent. Rounding to the nearest cent would break the ceiling in dollars: three equal levies under 10 mills on $200,000 would come to $2,000.01. A county that rounds to the nearest cent may bill a cent more for each levy.
3. **Is a taxable value a district's or a levy's?** SPEC.md gives one to each district, but has exemptions cover levies. So a district has one, after the exemptions that cover all of it, and each levy has its own, which is lower if an exemption names just that levy.
4. **Can a proposal replace a levy?** No, it adds one. For a renewal, leave the expiring levy out of the districts. For an increase, propose the difference under a new name, and add that name to each exemption that names the old levy.

## Rules that must always hold
1. My assessment never grows by more than the cap, and is never above what my property is worth.
2. An exemption reduces only the levies that it covers, and never makes a value negative.
3. The levies under the ceiling never exceed it together, in rate or in dollars. They're reduced only when they would, and then all in the same proportion.
4. A levy outside the ceiling is charged at its full rate.
5. The districts' amounts add up to my bill, to the cent.
6. The cost that I'm shown is the difference between my two bills, and the changes for the districts add up to it.
7. A proposal never raises what I pay for any other levy.
8. No exemption is counted twice or lost because a name is repeated or unknown. Such a question is refused, and every other is answered, unless its totals are too large to hold.

## Other rules
- A name is repeated even if the two differ in case, in spaces at their ends or in how an accent is encoded, so "County" and "county " can't both be listed. An exemption or a proposal has to spell a district or a levy exactly as it's listed.
- A last assessment of 0 is taken at its word, so a cap holds the assessment at 0. A property with no earlier assessment leaves it out.
- An exemption whose `covers` is empty is accepted, and takes nothing off. One that covers the same levy twice is taken once.
- `calculate` knows of no proposal, so it refuses an exemption that names a levy which is only proposed.
- In the report, a name that takes more than 60 characters gets a line to itself, above its figures.
