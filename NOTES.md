# Notes

## Rules that must always hold
1. Forms never come off until the weakest layer has the required strength.
2. Forms never come off while the gap between core and surface is over the limit.
3. One set of forms never serves two pours at once.
4. Rent is charged in whole days: once for each calendar day, or any part of one, that a set is
   held. It's held from its first pour to its last release, except while it's at the yard, so a set
   with no pours costs nothing.
5. Costs total to the cent. So does FORM RENT: each row is its days times the daily rate, plus its
   trip, and the rows add up to the job's rent.
6. No plan lets fresh concrete freeze in its forms or wrap, or relies on weather that wasn't
   forecast.
7. No other choice of mixes, blankets, heaters and wraps that works within the forecast is cheaper.
8. Every pour is in the plan exactly once, on its own set of forms and in the order listed.
9. Warnings never change the plan.
10. From placing until a week after its bare hour, a pour that's protected, or has no warning, is
    within its gap at every quarter hour, and at no hour freezes with under 500 psi. A pour with no
    warning also passes 160 F at no hour of that time.
11. If a plan has no warning about a longer forecast, adding days to the forecast's end never lowers
    the job's total.
12. Giving a set a `round_trip` never raises the job's total.
13. Exit 0 means that every warning was written.

## Other rules

### Concrete and weather
- The gap is the warmest layer less the coldest, so it also counts a surface that's warmer than the
  core. The gap that allows release is judged with the forms and blankets still on.
- Strength follows straight lines from the set through the lab's results, and never passes the last.
- Concrete gains no strength below 32 F, and gains it no faster above 110 F (or the lab's
  temperature, if that's higher), where the maturity method overstates it.
- The air follows a cosine between each low and high.
- A treatment is ruled out by the earliest of these, or within one hour, the first: frost in its
  forms or wrap (as in ACI 306), and for a protected pour, too wide a gap there, and having no safe
  bare week. A gap between hours counts as the next whole hour's.
- A protected pour that reaches the forecast's end in its forms, with no chance of release in the
  last week, "is still in its forms when the forecast ends".

### Dates and costs
- Every day has 24 hours, whatever the clocks do. `move_hours` count all of them, worked or not.
- A day of rent that two pours share goes to the earlier, and idle days go to the later.
- Each pour rents its own blankets and heaters, and the supply has no limit. Each of its two faces
  takes whole blankets, and heaters are counted by the area of one face.
- A heater's enclosure stops the wind. Fuel goes by the share of `max_rise_f` that's needed, and
  each heater's is rounded up to whole hours at full fire, ignoring a millionth of an hour.
- When a pour's extra cost for its mix is rounded, half a cent goes up.
- Between plans of equal cost, each pour in turn takes the earlier release, then the job's first
  mix, then no blanket or the job's first, and then likewise for heaters, and then for wraps.

### Input and output
- An unknown field in the job is bad input.
- If any pour can't be done, no plan is printed for the others.
- If any pour is protected, every ruled-out treatment names its wrap, even when there's no plan.
- FORM RENT has its `Trip` column even if the only set with a `round_trip` has no pours.
- A set's warning about a longer forecast comes once, right after those of its pours. A set with no
  pours never gets it.
- The sheets have no byte-order mark.
