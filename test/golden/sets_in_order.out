OPTIONS ($) for Roof, placed Mon 2027-01-11 08:00
   Mix       Blanket  Heater  Released                  Rent  Heating  Blankets  Mix extra     Total    Job
*  standard  none     none    Thu 2027-01-14 09:00  2,450.00     0.00      0.00       0.00  2,450.00  +0.00

OPTIONS ($) for North, placed Mon 2027-01-18 08:00
   Mix       Blanket  Heater  Released                  Rent  Heating  Blankets  Mix extra     Total    Job
*  standard  none     none    Wed 2027-01-20 07:00  1,155.00     0.00      0.00       0.00  1,155.00  +0.00

OPTIONS ($) for South, placed Thu 2027-01-21 08:00
   Mix       Blanket  Heater  Released                  Rent  Heating  Blankets  Mix extra     Total    Job
*  standard  none     none    Mon 2027-01-25 07:00  1,925.00     0.00      0.00       0.00  1,925.00  +0.00

* marks the plan's choice. "Job" is what another choice would add to the whole job,
counting its effect on later pours, or "stuck" if they couldn't all be done.

RELEASE DATES
Pour   Forms   Placed                Released              Weakest psi  Gap F
Roof   tables  Mon 2027-01-11 08:00  Thu 2027-01-14 09:00        1,507    1.5
North  panels  Mon 2027-01-18 08:00  Wed 2027-01-20 07:00        1,869    4.8
South  panels  Thu 2027-01-21 08:00  Mon 2027-01-25 07:00        2,392    1.8

FORM RENT ($)
Forms   From        Through     Days  Per day  Trip      Rent
tables  2027-01-11  2027-01-14     4   612.50  0.00  2,450.00
panels  2027-01-18  2027-01-25     8   385.00  0.00  3,080.00

COSTS ($)
Pour   Mix       Blanket  Heater  Days      Rent  Heating  Blankets  Mix extra     Total
Roof   standard  none     none       4  2,450.00     0.00      0.00       0.00  2,450.00
North  standard  none     none       3  1,155.00     0.00      0.00       0.00  1,155.00
South  standard  none     none       5  1,925.00     0.00      0.00       0.00  1,925.00
Total                                   5,530.00     0.00      0.00       0.00  5,530.00
