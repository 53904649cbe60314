# Notes

## Open questions
SPEC.md is a brief, so each of these is a decision that the owner may want to change.

1. **When does the temperature gap count?** It's judged at the hour of release, with the forms and
   blankets still on. A gap that's too wide earlier in the cure, or in the day after the bare
   concrete meets the air, gets a warning and doesn't change the plan.
2. **Is rent paid while forms wait between pours?** Yes. A set stays on rent from its first pour to
   its last release. A set that goes back to the yard in between can be entered as two sets.
3. **What's a whole day?** A calendar day, or any part of one, and not a period of 24 hours.
4. **May fresh concrete freeze?** SPEC.md doesn't say, but the cheapest plan would often let it. A
   treatment is ruled out if any layer falls below 32 F before it has 500 psi, as in ACI 306.
5. **May a pour wait for better weather, or change places with another?** No. Each set takes its
   pours in the order listed, as early as it can. To hold a pour back, move its `earliest` date.

## Rules that must always hold
1. Forms never come off until the weakest layer has the required strength.
2. Forms never come off while the gap between core and surface is over the limit.
3. One set of forms never serves two pours at once.
4. Rent is charged in whole days: every day that a set is held, and no day twice.
5. Costs total to the cent.
6. No plan lets fresh concrete freeze, or relies on weather that wasn't forecast.
7. No other choice of mixes, blankets and heaters is cheaper than the plan.
