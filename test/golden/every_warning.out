OPTIONS ($) for Slab, placed Mon 2027-01-11 08:00
   Mix   Blanket  Heater  Released                  Rent  Heating  Blankets  Mix extra     Total    Job
*  slow  none     none    Wed 2027-01-13 13:00  1,155.00     0.00      0.00       0.00  1,155.00  +0.00

* marks the plan's choice. "Job" is what another choice would add to the whole job,
counting its effect on later pours, or "stuck" if they couldn't all be done.

RELEASE DATES
Pour  Forms   Placed                Released              Weakest psi  Gap F
Slab  tables  Mon 2027-01-11 08:00  Wed 2027-01-13 13:00          331   48.1

FORM RENT ($)
Forms   From        Through     Days  Per day      Rent
tables  2027-01-11  2027-01-13     3   385.00  1,155.00

COSTS ($)
Pour   Mix   Blanket  Heater  Days      Rent  Heating  Blankets  Mix extra     Total
Slab   slow  none     none       3  1,155.00     0.00      0.00       0.00  1,155.00
Total                               1,155.00     0.00      0.00       0.00  1,155.00

WARNINGS
Slab: the concrete passes 160 F, reaching 185.4 F on Tue 2027-01-12 02:00
Slab: before release, the gap reaches 72.7 F on Tue 2027-01-12 07:00
Slab: if left bare, the gap reaches 54.7 F on Sun 2027-01-17 06:45
Slab: if left bare, it freezes with under 500 psi on Sun 2027-01-17 05:00
Slab: the forecast ends too soon to check the week after release
