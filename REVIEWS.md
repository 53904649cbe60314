# Reviews

The owner has decided all ten points below. Points 1, 8 and 10 were fixed, and for the others the
program stays as it is. README.md and NOTES.md have today's rules.

## 2027-01-08, at 6042d23 (after round trips)

**No bug was found.**

### What was tried
- 3,275 generated jobs, against a separate model that follows the program's heat equations and
  README.md's rules. They had up to five pours on two sets, with trips, wraps, holidays, odd hours,
  ties at prices of 0, and 8 to 50 days of weather. Both agreed on which 2,167 had a plan, and on
  every row and warning of those reports.
- Taking the trips off those jobs never lowered a total. Nor did 70 days of weather, for the 1,638
  that had no warning about a longer forecast.
- About 80 odd inputs: fractions of a cent, huge amounts, nulls, repeated and misspelled fields,
  odd dates, files cut short or doubled, other encodings and line ends, and names with formulas,
  quotes or control characters. Each was read rightly or refused with a reason. A full disk exits 3.
- A solver with 161 layers and steps of a minute, on walls stripped after two days. The model's gap
  was at most 0.6 F under it at 12 inches, 2 F at 48 inches and 5.5 F at 240 inches.

### For the owner to decide
Each of these follows README.md or NOTES.md, but could hurt a user. Unless it says otherwise, the
job is examples/job.json with no `crew` and one pour: a 600 sq ft wall on `wall panels`, from
2027-01-11, in the `standard` mix, placed at 60 F and needing 1,500 psi. Figures for hours that the
program doesn't print come from the separate model.

1. **Concrete can pass 160 F with no warning, even if it's protected.** An 18-inch wall in `fast`,
   placed at 80 F and needing 1,000 psi, in steady air at 85 F and 2 mph, is stripped at 15:00 that
   day. Its core reaches 167 F three hours later. The week after is watched for the gap and frost,
   but not for heat. Should it be?
2. **Protection can choose a treatment that overheats.** A protected 60-inch wall in `fast`, placed
   at 80 F, in 70 days at 70 F and 5 mph, is wrapped in R-5 and reaches 188.8 F. That's only a
   warning, with exit 0. Should 160 F rule out a protected pour's treatment?
3. **A cold snap more than a week after the bare hour goes unmentioned, though it's in the
   forecast.** A protected 72-inch wall, in 20 days at 60 F and 5 mph and then 25 at 0 F and 20 mph,
   is bared on 01-21. Its gap reaches 59 F on 01-31, against a limit of 35, and the pour has no
   warning. Should thick pours be watched for longer?
4. **The cheapest plan may strip an unprotected pour into harm, and exit 0 with a warning.** A
   72-inch wall in `fast`, placed at 80 F and needing 1,000 psi, at 85 F and 5 mph, is stripped after
   seven hours, and its gap then reaches 77.2 F. A 6-inch wall needing 300 psi, with a day at 50 F
   and 5 mph and then 10 F and 15 mph, freezes five hours after release. With `--csv`, the sheet
   shows neither.
5. **A season of thick, protected pours takes minutes.** Forty protected walls of 72 or 96 inches, a
   week apart on two sets, with the example's crew and 540 days of weather like test/season.py's,
   took four minutes on four cores. With no `crew`, the run was stopped at four and a half. Forty of
   6 to 48 inches, two days apart, took 22 seconds. NOTES.md accepts any time for an exact search.
6. **"No treatment works" doesn't say that waiting would.** A 6-inch wall with no blanket or heater,
   in two days of 0 to 10 F at 15 mph and then mild weather, gets exit 1. With `earliest` two days
   later, it costs $1,155.00.
7. **The open question in NOTES.md stands.** test/golden/two_walls.json, with its first 31 days of
   weather, gets a warning about a longer forecast that the ticket's "warnings keep today's rules"
   wouldn't give. The warning is true: the total falls from $4,043.33 to $3,980.00.

## 2027-01-08, at a16b3eb (a second look, where the first didn't)

**No bug was found.**

### What was tried
- Strength, frost and fuel on 1,200 single pours, against a solver with 121 layers, steps of a
  minute and air that changes within the hour. They were walls and decks of 2 to 96 inches, on steel
  or plywood, with and without blankets and heaters. Strength at release was overstated by 6% at
  most, and fuel was within 1.3 hours. The two disagreed about frost three times, each within 1 F of
  freezing.
- Both sheets, on 600 generated jobs with crews, trips and wraps, of which 535 had a plan. The sheets
  and their warnings matched the report, and each hour's air matched the forecast.
- Changing one thing in those 535. Listing only the chosen treatments gave the same sheet of costs,
  and listing another option added just its "Job" figure. Reversing the forms, mixes and blankets
  kept the total. Earlier days of weather changed nothing, and moving the job by whole weeks (to
  1969, a leap day, a change of clocks, 2100 or 9999) changed only its dates.
- About 30 command lines: swapped files, links, folders, slow pipes, the program's own sheet as its
  weather, closed streams, one core, and another time zone.
- About 50 inputs: weather as a spreadsheet or a station exports it (extra, repeated or reordered
  columns, blank rows, units, marks for missing data), a job inside a job, and names like `Total` or
  `none`. Each was read rightly or refused with a reason.
- Size. A century of weather took under a second, and 1,000 sets of forms took 4 seconds. Forty decks
  on one set took 10 seconds at 3,000 psi with two years of weather, and 96 seconds at 4,000 psi with
  three.

### For the owner to decide
The seven points above still stand. These three also follow README.md or NOTES.md, but could hurt a
user.

8. **A thin, protected pour can pass its gap between two whole hours, with no warning.** The gap is
   judged on the hour, but in a thin wall it peaks about 20 minutes after the cover comes off. Take
   examples/job.json with one pour: a protected 6-inch wall of 600 sq ft on `wall panels`, from
   2027-01-11, placed at 60 F and needing 1,500 psi, in 30 days at a steady 10 F and 25 mph. The plan
   uses `fast` and R-5, with no wrap, and bares it on 01-12 at 07:00. By the finer solver, its gap is
   46.6 F at 07:20, against a limit of 35, and is back to 33.9 F by 08:00. With the program's own 13
   layers and 15-minute steps, that solver gives 41.2 F at 07:30. An unprotected pour's warning
   misses such a peak too. Should the gap be judged at every step?
9. **A pour that's listed out of order holds back the others, and nothing says so.** In the example,
   move North wall's `earliest` to 2027-02-01. East wall and Abutment, both ready from 01-11, are
   then placed on 02-03 and 02-05. That's rule 8, but NOTES.md gives moving `earliest` as the way to
   hold back one pour. Should dates that run backward within a set bring a warning?
10. **With `--csv`, warnings that can't be written are lost, and it exits 0.** The example with
    `--csv costs 2>/dev/full` prints its sheet and loses Abutment's warning of a 50.7 F gap. Without
    `--csv`, the warnings are part of the report, and losing that exits 3. Should this too?
