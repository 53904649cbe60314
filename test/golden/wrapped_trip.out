OPTIONS ($) for Abutment, placed Fri 2027-01-15 08:00
   Mix       Blanket  Heater  Wrap  Released              Bare                      Rent  Heating  Blankets  Mix extra     Total      Job
   standard  none     none    none  Thu 2027-01-21 09:00  Thu 2027-01-21 09:00  2,695.00     0.00      0.00       0.00  2,695.00  +460.00
*  standard  none     none    R-5   Tue 2027-01-19 07:00  Mon 2027-01-25 07:00  1,925.00     0.00    310.00       0.00  2,235.00    +0.00

OPTIONS ($) for Wing wall, placed Mon 2027-01-25 08:00
   Mix       Blanket  Heater  Wrap  Released              Bare                      Rent  Heating  Blankets  Mix extra     Total    Job
*  standard  R-5      none    none  Wed 2027-01-27 07:00  Wed 2027-01-27 07:00  1,795.50     0.00    348.00       0.00  2,143.50  +0.00

OPTIONS ($) for Deck, placed Mon 2027-01-25 08:00
   Mix       Blanket  Heater  Wrap  Released              Bare                      Rent  Heating  Blankets  Mix extra     Total    Job
*  standard  R-5      none    none  Wed 2027-01-27 07:00  Wed 2027-01-27 07:00  1,837.50     0.00    348.00       0.00  2,185.50  +0.00

* marks the plan's choice. "Job" is what another choice would add to the whole job,
counting its effect on later pours, or "stuck" if they couldn't all be done.

RELEASE DATES
Pour       Forms   Placed                Released              Bare                  Weakest psi  Gap F
Abutment   panels  Fri 2027-01-15 08:00  Tue 2027-01-19 07:00  Mon 2027-01-25 07:00        2,663   27.3
Wing wall  panels  Mon 2027-01-25 08:00  Wed 2027-01-27 07:00  Wed 2027-01-27 07:00        2,468    2.9
Deck       tables  Mon 2027-01-25 08:00  Wed 2027-01-27 07:00  Wed 2027-01-27 07:00        2,480    1.9

FORM RENT ($)
Forms   From        Through     Days  Per day    Trip      Rent
panels  2027-01-15  2027-01-19     5   385.00    0.00  1,925.00
panels  2027-01-25  2027-01-27     3   385.00  640.50  1,795.50
tables  2027-01-25  2027-01-27     3   612.50    0.00  1,837.50

COSTS ($)
Pour       Mix       Blanket  Heater  Wrap  Days      Rent  Heating  Blankets  Mix extra     Total
Abutment   standard  none     none    R-5      5  1,925.00     0.00    310.00       0.00  2,235.00
Wing wall  standard  R-5      none    none     3  1,795.50     0.00    348.00       0.00  2,143.50
Deck       standard  R-5      none    none     3  1,837.50     0.00    348.00       0.00  2,185.50
Total                                             5,558.00     0.00  1,006.00       0.00  6,564.00
