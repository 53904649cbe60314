# Notes

## Rules that must always hold
1. Forms never come off until the weakest layer has the required strength.
2. Forms never come off while the gap between core and surface is over the limit.
3. One set of forms never serves two pours at once.
4. Rent is charged in whole days: every day that a set is held, and no day twice. It isn't held
   while it's at the yard.
5. Costs total to the cent.
6. No plan lets fresh concrete freeze in its forms or wrap, or relies on weather that wasn't
   forecast.
7. No other choice of mixes, blankets, heaters and wraps that works within the forecast is cheaper.
8. Every pour is in the plan exactly once, on its own set of forms and in the order listed.
9. Warnings never change the plan.
10. From placing until a week after its bare hour, a pour with no warning is within its gap at every
    quarter hour, and at no hour passes 160 F or freezes with under 500 psi.
11. If a plan has no warning about a longer forecast, adding days to the forecast's end never lowers
    the job's total.
12. From placing until a week after its bare hour, a protected pour is within its gap at every
    quarter hour, and at no hour freezes with under 500 psi.
13. Giving a set a `round_trip` never raises the job's total.
14. Each row of FORM RENT is its days times the daily rate, plus its trip, and the rows add up to
    the job's rent, to the cent.
15. Exit 0 means that every warning was written.

## Other rules
- The gap is the warmest layer less the coldest, so it also counts a surface that's warmer than the
  core.
- The gap that allows release is judged at that hour, with the forms and blankets still on. So the
  cheapest plan may strip a thick, unprotected wall before its gap has opened, and only warn of it.
- Strength follows straight lines from the set through the lab's results, and never passes the last.
- Concrete gains no strength below 32 F, and gains it no faster above 110 F (or the lab's
  temperature, if that's higher), where the maturity method overstates it.
- The air is coldest at 05:00 and warmest at 15:00, and follows a cosine between them. Every day has
  24 hours, whatever the clocks do.
- A treatment is ruled out if any layer falls below 32 F in its forms or wrap before it has 500 psi,
  as in ACI 306.
- `wraps` on an unprotected pour is bad input, even if it lists only `none`.
- A protected pour's treatment is ruled out by the earliest of these, or within one hour, the first:
  frost, too wide a gap in its forms or wrap, and having no safe bare week. A gap between hours
  counts as the next whole hour's.
- A protected pour that reaches the forecast's end in its forms, with no chance of release in the
  last week, "is still in its forms when the forecast ends".
- A pour never waits for better weather, or changes places with another, and no message suggests it.
- Concrete is placed only on working days. `move_hours` are hours on the clock, worked or not.
- A whole day is a calendar day, or any part of one, and not a period of 24 hours.
- A set is held from its first pour to its last release, except while it's at the yard.
- FORM RENT has its `Trip` column even if the only set with a `round_trip` has no pours.
- A day of rent that two pours share goes to the earlier, and idle days or a trip go to the later. A
  set with no pours costs nothing.
- Blankets and heaters stay from placing to release, and are rented for each calendar day of that.
  Each pour rents its own, and the supply has no limit.
- If the wrap isn't the blanket that was on the forms, both are paid for on the day of release.
- Each of a pour's two faces takes whole blankets. Heaters are counted by the area of one face.
- A heater's enclosure stops the wind. Fuel goes by the share of `max_rise_f` that's needed, and
  each heater's is rounded up to whole hours at full fire, ignoring a millionth of an hour.
- A mix's extra cost is rounded to the nearest cent for each pour, with half a cent going up.
- Between plans of equal cost, each pour in turn takes the earlier release, then the first mix
  listed, then no blanket or the first listed, and then likewise for heaters, and then for wraps.
- A pour's warnings tell, in this order, of concrete above 160 F, of too wide a gap in its forms, of
  too wide a gap or frost in the week after release, and of a forecast too short to check that week.
  With `--csv` they go to standard error.
- A short forecast may raise the cost, which brings a warning and not a refusal. A set's warning
  comes once, right after those of its pours. A set with no pours never gets it.
- If any pour is protected, every ruled-out treatment names its wrap, even when there's no plan.
- If any pour can't be done, no plan is printed. An unknown field in the job is an error.
- The search is exact, however long it takes. A real job has about 40 pours with eight treatments
  each, or 16 if protected.
- The sheets are plain UTF-8, with no byte-order mark, and don't mark a name like `1-2` as text.
