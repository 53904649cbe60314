# Formwork Days and Dollars

This is a command for a concrete contractor's cost accountants. Concrete is poured into rented
molds, called *forms*, and the rent runs for every day that it's too weak to stand alone. Cold
weather makes that longer. Blankets, heaters and faster mixes shorten it, but they cost money too.

You enter a job's pours, mixes and prices, and a weather forecast. The program works out how warm
and how strong each pour is, hour by hour, and prints the cheapest plan's dates and costs as the
same forms move from pour to pour. It only estimates costs. Whether to take the forms off a real
pour is for field tests and the engineer to decide.

This page and the report use four terms:
- A *treatment* is one way to cure a pour: a mix, with or without a blanket and a heater.
- The *gap* is the difference in temperature between a pour's core and its surface. Too wide a gap
  can crack it.
- A pour's *release* is the hour that its forms are stripped off. Its weakest layer must have the
  required strength by then, and its gap must be within its limit.
- A pour is *bare* once nothing covers it. Its *bare hour* is its release, unless you
  [protect it](#protecting-a-pour) and it's wrapped in a blanket afterward.

## Running it

From this folder, build the program and run it on the example:

```sh
stet build
tmp/main examples/job.json examples/weather.csv
```

The report prices every treatment for every pour, and then gives the plan. A `*` marks the plan's
choice, and "Job" is what another choice would add to the whole job. This is part of it:

```text
OPTIONS ($) for North wall, placed Mon 2027-01-11 08:00
   Mix       Blanket  Heater   Released                  Rent  Heating  Blankets  Mix extra     Total        Job
   standard  none     none     Tue 2027-01-19 07:00  3,465.00     0.00      0.00       0.00  3,465.00  +1,756.67
   standard  none     propane  Wed 2027-01-13 07:00  1,155.00   512.40      0.00       0.00  1,667.40    +484.07
   standard  R-5      none     Wed 2027-01-13 07:00  1,155.00     0.00    348.00       0.00  1,503.00    +319.67
   standard  R-5      propane  Wed 2027-01-13 07:00  1,155.00   512.40    348.00       0.00  2,015.40    +832.07
*  fast      none     none     Tue 2027-01-12 07:00    770.00     0.00      0.00     833.33  1,603.33      +0.00
...
RELEASE DATES
Pour        Forms        Placed                Released              Weakest psi  Gap F
North wall  wall panels  Mon 2027-01-11 08:00  Tue 2027-01-12 07:00        2,252   11.3
East wall   wall panels  Wed 2027-01-13 08:00  Thu 2027-01-14 14:00        2,014    2.9
Abutment    wall panels  Fri 2027-01-15 08:00  Tue 2027-01-19 07:00        2,663   27.3
Roof deck   deck tables  Mon 2027-01-25 08:00  Tue 2027-01-26 10:00        3,080    2.5

FORM RENT ($)
Forms        From        Through     Days  Per day      Rent
wall panels  2027-01-11  2027-01-19     9   385.00  3,465.00
deck tables  2027-01-25  2027-01-26     2   612.50  1,225.00

COSTS ($)
Pour        Mix       Blanket  Heater  Days      Rent  Heating  Blankets  Mix extra     Total
North wall  fast      none     none       2    770.00     0.00      0.00     833.33  1,603.33
East wall   fast      none     none       2    770.00     0.00      0.00     509.26  1,279.26
Abutment    standard  none     none       5  1,925.00     0.00      0.00       0.00  1,925.00
Roof deck   fast      R-5      none       2  1,225.00     0.00    560.00   1,041.67  2,826.67
Total                                        4,690.00     0.00    560.00   2,384.26  7,634.26

WARNINGS
Abutment: if left bare, the gap reaches 50.8 F on Wed 2027-01-20 05:30
```

With `--csv`, it prints a sheet for a spreadsheet in place of the report. The sheet of `costs` has a
row for each pour, and the sheet of `hours` has each pour's heat and strength by the hour.

```sh
tmp/main examples/job.json examples/weather.csv --csv costs
tmp/main examples/job.json examples/weather.csv --csv hours
```

Import the sheets as UTF-8, with the columns of names as text. A spreadsheet that opens them
directly may garble an accented name, or take a pour named `1-2` for a date.

The program exits with 0 for a plan, 1 if some pour can't be done (and says why for each treatment),
2 for bad input, and 3 if the output or any warning couldn't be written. A sheet is still printed
whole if its warnings are lost. Otherwise, what becomes of standard error doesn't change the exit
code.

## What to enter

You enter two files. Prices are in dollars and cents, and temperatures are in Fahrenheit.

### The weather

The weather is a CSV file, with a row for every day from the first pour to the last release.
[examples/weather.csv](examples/weather.csv) begins like this:

```csv
date,low_f,high_f,wind_mph
2027-01-11,31,44,5
2027-01-12,28,46,12
```

It covers the hours from the first day's low, at 05:00, to the last day's high, at 15:00, so an
earlier pour or a later release needs one more row. Enter a week of weather past the last release
too, so that the bare concrete can be watched. A protected pour must have a week past its bare hour,
which may be a month after its release. Past the real forecast, enter seasonal averages.

### The job

The job is a JSON file that lists the sets of `forms`, the `mixes`, the `blankets`, the `heaters`
and the `pours`, and says when the `crew` works. Start from a copy of
[examples/job.json](examples/job.json). These lines of it give one set, one mix and one pour:

```json
  "forms": [
    {"name": "wall panels", "rent_per_day": 385.00, "r_value": 0.9, "move_hours": 16},
...
  "mixes": [
    {
      "name": "standard", "cement_lb_per_yard": 540,
      "strength": [
        {"days": 1, "psi": 1000}, {"days": 3, "psi": 2200},
        {"days": 7, "psi": 3000}, {"days": 28, "psi": 4200}
      ]
    },
...
  "pours": [
    {
      "name": "North wall", "forms": "wall panels", "earliest": "2027-01-11", "shape": "wall",
      "thickness_in": 12, "area_sq_ft": 1200, "placed_f": 60, "required_psi": 2000
    },
...
```

Everything in those five lists has a `name`, and the table has the other fields. A field with a
default may be left out, and so may `blankets`, `heaters` and `crew`.

| In | Field | Default | Meaning |
|-|-|-|-|
| `pours` | `forms` | | The set that it uses. A set takes its pours in the order listed. |
| | `earliest` | | The first date that it may be placed, as 2027-01-11 |
| | `hour` | 8 | The hour of the day that it's placed |
| | `shape` | | `wall` (forms on both faces) or `deck` (forms below, open on top) |
| | `thickness_in`, `area_sq_ft` | | The area is that of one face, in whole square feet. |
| | `placed_f` | | The fresh concrete's temperature |
| | `required_psi` | | The strength that the weakest layer needs for release |
| | `max_gap_f` | 35 | The widest gap between core and surface at release, or at any quarter hour if it's protected |
| | `protect` | false | Whether to keep it covered until it's safe to bare |
| | `mixes`, `blankets`, `heaters` | any | Lists of the names that it may use. `"none"` is going without. To price a choice that's already made, list only that. |
| | `wraps` | any | Likewise, the blankets that it may be wrapped in. Only a protected pour may have this. |
| `forms` | `rent_per_day` | | For the whole set |
| | `r_value` | | About 0.9 for 3/4-inch plywood, and 0 for steel |
| | `move_hours` | 0 | From a release until the set can be filled again |
| | `round_trip` | stays on rent | The price of sending the set to the yard and back, which may be 0 |
| `mixes` | `strength` | | The lab's results, as `days` and `psi`, youngest first |
| | `cement_lb_per_yard` | | All cementitious material |
| | `extra_per_yard` | 0 | The price above the base mix, for a cubic yard |
| | `lab_f` | 73 | The temperature that the lab cured at |
| | `set_hours` | 6 | The lab age at which strength starts to rise |
| | `heat_btu_per_lb` | 170 | All the heat that a pound of cement gives off |
| | `half_heat_hours` | 20 | The lab age by which half of that heat is out |
| | `activation_k` | 5000 | ASTM C1074's Q, which says how much warmth speeds curing |
| `blankets` and `heaters` | `covers_sq_ft`, `rent_per_day` | | For one blanket or heater |
| | `setup` | 0 | Paid for each one, at each pour that uses it |
| `blankets` | `r_value` | | |
| `heaters` | `thermostat_f` | | The temperature that it aims for in the enclosure |
| | `max_rise_f`, `fuel_per_hour` | | At full fire, how far it lifts the air, and what that costs |
| `crew` | `days` | all | Working days, from `mon` to `sun` |
| | `holidays` | none | Dates off |
| | `strips_from`, `strips_until` | 0, 23 | The first and last hours at which forms may come off |

Pours never wait for weather or change places. So a later `earliest` also holds back the pours that
are listed after it on its set.

Ranges in the input, and amounts too large to count in cents, are checked at run time. Such an
amount refuses the job, even if it's for an option that wouldn't have been chosen.

## Protecting a pour

The cheapest plan often strips hot concrete into cold air, and only warns of it. Give a pour
`"protect": true` to price keeping it covered until it's *safe to bare*. That means that the
forecast has the next 168 hours, and that if it's left bare for those, it's within its gap at every
quarter hour and doesn't freeze with under 500 psi.

A protected pour's treatments have a fourth choice, the *wrap*, which covers it once its forms are
off. The wrap is `none` or one of the job's blankets.
- With no wrap, its forms, blanket and heater stay, and are paid for, until the first hour that it
  could be released and is safe to bare.
- With a wrap, it's released as usual, and the forms move on. The heater goes, and both faces have
  only the wrap's R-value, in the wind. The wrap comes off at the first later hour that the crew can
  strip and it's safe to bare. That's the pour's bare hour.

A wrap is priced like a blanket, for each calendar day from release through the bare hour, and is in
the Blankets cost. If it's the blanket that was on the forms, it's one rental from placing, with one
setup. If it's a different one, both are paid for on the day of release.

A protected pour's treatment is also ruled out if it freezes in its wrap with under 500 psi, `passes
its gap while covered` by forms or wrap, or `has no safe bare week in the forecast`. The last means
that fewer than 168 hours remain when it would be bared if safe, or it's still wrapped at the end.

If any pour is protected, the report and the sheet of costs show every pour's wrap and bare hour.
The hourly sheet runs through the bare hour. The report's strength and gap are those at release.

## Sending idle forms back

Forms pay rent while they stand idle, unless their set has a `round_trip`: the yard's price to fetch
it and bring it again. A pour's *idle days* are the calendar days after the day of its set's
previous release, and before the day that it's placed, whatever `move_hours` is. If their rent is
more than `round_trip`, the set goes back, and the pour pays that price in their place. If it's
equal or less, the set stays. A trip delays nothing, and doesn't wait for a wrap to come off.

The trip is part of the pour's Rent, and counts when the plan is chosen. Its Days leave out those at
the yard. FORM RENT has a row for each stretch that a set is on rent, and a column for the trip
before it if any set has a `round_trip`:

    Forms   From        Through     Days  Per day    Trip      Rent
    panels  2027-03-01  2027-03-04     4   385.00    0.00  1,540.00
    panels  2027-03-29  2027-04-01     4   385.00  900.00  2,440.00

## Warnings

Warnings end the report, or go to standard error with `--csv`. They never change the plan.

A pour is watched from placing through the 168 hours after its bare hour, as far as the forecast
goes. **Later days aren't watched,** however thick it is. Its warnings give these, in order:
- its highest temperature in all that time, if that's over 160 F
- its widest gap in its forms, and its widest once bare, if they're over its limit
- its first frost with under 500 psi, once bare
- that the forecast has fewer than those 168 hours, if so.

A peak that's reached twice is given at the earlier time. A protected pour can only be warned of
160 F. Passing that rules nothing out.

A slow, cheap treatment is ruled out if it can't finish within the forecast. So a set of forms gets
the warning `a longer forecast may allow a cheaper plan` when both of these are true:
- The forecast's end stops some choice of treatments for its pours, even one that the report doesn't
  show. Having no safe bare week counts. Being stopped first by frost, by the gap or by too weak a
  mix doesn't.
- The set's rent alone, from its first placing through the forecast's last day, is less than the
  total of its pours in the plan. For a choice with no safe bare week, that rent only runs through
  the day that the pour was released, if wrapped, or else ruled out.

A choice that sends the forms back pays less than that rent. So the set is also warned if a stopped
choice has cost less than the set's total by that same day. That counts its earlier pours, and the
stopped pour's bill so far, with any trip but no fuel. A pour that wasn't placed counts as placed on
the forecast's last day.

If no set has that warning, adding days to the forecast's end won't lower the job's total.

## The model

Heat flows through 13 layers of a pour's thickness in steps of 15 minutes. Each layer ages at its
own temperature by the maturity method (ASTM C1074), and its age gives its heat and, from the lab's
curve, its strength. Edges and corners, sun, evaporation and concrete on the ground aren't modeled.
The defaults for heat are typical of plain portland cement, so enter the supplier's figures for
others. The model hasn't been compared with measurements from real pours.

Wherever the gap is watched over time, for protection or for a warning, it's judged at every quarter
hour. **The program looks no finer, so a thin pour's true peak may be higher.** Strength, frost and
160 F are judged on the hour. Release and the bare hour fall on whole hours, and the gap that allows
release is the one at that hour. The hourly sheet has only whole hours too, so a warning may give a
wider gap than any of its rows.

## How long it takes

The search is exact, however long that takes. A real job has about 40 pours. The times below are
rough, and a slower machine may take twice as long.

On four cores, with two sets of forms and eight treatments for each pour, 40 pours take about 2
seconds and 200 about 25. The time grows with the pours on a set, their treatments and the days of
weather. With one set and 27 treatments, 50 pours take about 15 seconds with 200 days of weather and
a minute with two years, and 100 pours take over two minutes.

With every pour protected, and so 16 treatments each, those 40 pours take about 15 seconds, and 80
about a minute. A crew that can strip at any hour doubles that, and a second blanket doubles it
again. Thick pours take far longer: 40 protected walls of 72 or 96 inches, a week apart, take about
four minutes.

## What's proved, and what's tested

What's proved holds for every input, and `stet prove` checks it. What's only tested has been tried
on some inputs, by `stet test --scripts`.

Strength, temperature and the gap are those that the model gives. Below, *frost* means a layer
that's under 32 F at a whole hour, before it has 500 psi.

These are proved of the concrete, in every plan:
- At release, every layer has the required strength, and the gap is within the pour's limit.
- No pour has frost in its forms.
- A protected pour has no frost, and is within its gap at every quarter hour, from placing until 168
  hours after its bare hour. The forecast has all of those hours.
- The same is true of any pour that has no warning. It's also at most 160 F at every whole hour of
  that time.
- No hour outside the forecast is used.

These are proved of the dates:
- Every pour is in the plan exactly once, on its own set of forms, in the order listed, and with a
  mix, blanket, heater and wrap that it may use. Only a protected pour is wrapped.
- Each pour is placed on the first working day that it and its forms are ready.
- It's released at the first hour that strength, the gap and the crew allow. A protected pour with
  no wrap also waits until it's safe to bare.
- A wrap comes off at the first hour after release that the crew can strip and it's safe to bare.
- A set's pours never overlap, and it has its time to move between them.

These are proved of the costs:
- A set goes back to the yard if its round trip costs less than the rent for a pour's idle days, and
  otherwise it stays.
- A set's rent is its daily rate for each calendar day from its first pour to its last release,
  except days at the yard, plus its trips. That's never more than keeping it for all of those days.
- Each stretch on rent costs its calendar days times the daily rate, plus its trip, and the
  stretches add up to the job's rent, to the cent.
- Giving a set a round trip never raises the total of its cheapest plan. With the same treatments,
  each pour is released at the same hour, and costs no more.
- Blankets and heaters are charged in whole units, for their setup and each calendar day from
  placing through release. Heaters also pay for their hours of fuel. A wrap is charged like a
  blanket for its own days, or as one longer rental if it was on the forms too.
- A mix's extra cost is its price for the pour's volume, to the nearest cent.
- Each total is the sum of its four costs, and the job's total is that of its pours, to the cent.
- No other choice of mixes, blankets, heaters and wraps that works within the forecast is cheaper.
  If the command says that no treatment works, then no such choice gets through all the pours.
  Both keep to the rules for dates above, so a longer forecast, a later `earliest` or another order
  of pours may do better.

It's proved that with `--csv`, the exit code is 0 only if standard error took every warning that was
gathered. Gathering them from the pours and sets is only tested, and so are the other exit codes.

The proofs rely on these parts, which are only tested:
- The model: a fresh pour's layers, what each face is exposed to, and the heat and age that each
  quarter hour brings. It's compared with exact solutions, a finer solver and figures worked by
  hand, and tried at the extremes of the input.
- The strength at each age, which is tried on lab curves of any shape.
- How many hours of fuel a heater burns.
- The air at each hour, from the daily lows and highs, and that it never depends on a day that
  wasn't entered.
- Which days and hours the crew works.

The proofs about a plan start once the files are read, and stop before it's printed. These are only
tested too:
- Reading the files, and the defaults.
- That a good job isn't turned away as bad input, or as too large to count in cents.
- That a pour with warnings has just those that it deserves, with the right figures and times, and
  that a protected pour is only warned of 160 F. Generated pours are compared with a plain model.
- The "Job" column, and which of two equally cheap plans is chosen. Both are compared with trying
  every combination, on small jobs with generated prices and weather.
- Which sets get the warning about a longer forecast, and that without it, more days never lower the
  total. To check both, small jobs are planned with every length of forecast up to 18 days, 24 with
  trips, or 27 with protected pours.
- That FORM RENT starts a new row at each trip, with the right dates and that trip's price. It's
  compared with rows worked out from the pours' dates alone.
- Which reason is given for a treatment that has several. Protected pours are compared with a plain
  model of their rules, in generated weather.
- The options that weren't chosen, and which pour is blamed when there's no plan.
- Printing the report and the sheets, including the strength and gap that they show.
- That the search finishes. It checks at run time that its passes agree, and stops if they don't.
