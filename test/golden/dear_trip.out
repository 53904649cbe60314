OPTIONS ($) for North wall, placed Mon 2027-03-01 08:00
   Mix       Blanket  Heater  Released                  Rent  Heating  Blankets  Mix extra     Total    Job
*  standard  none     none    Thu 2027-03-04 07:00  1,540.00     0.00      0.00       0.00  1,540.00  +0.00

OPTIONS ($) for South wall, placed Mon 2027-03-08 08:00
   Mix       Blanket  Heater  Released                  Rent  Heating  Blankets  Mix extra     Total    Job
*  standard  none     none    Thu 2027-03-11 07:00  2,695.00     0.00      0.00       0.00  2,695.00  +0.00

* marks the plan's choice. "Job" is what another choice would add to the whole job,
counting its effect on later pours, or "stuck" if they couldn't all be done.

RELEASE DATES
Pour        Forms   Placed                Released              Weakest psi  Gap F
North wall  panels  Mon 2027-03-01 08:00  Thu 2027-03-04 07:00        2,133    2.8
South wall  panels  Mon 2027-03-08 08:00  Thu 2027-03-11 07:00        2,133    2.8

FORM RENT ($)
Forms   From        Through     Days  Per day  Trip      Rent
panels  2027-03-01  2027-03-11    11   385.00  0.00  4,235.00

COSTS ($)
Pour        Mix       Blanket  Heater  Days      Rent  Heating  Blankets  Mix extra     Total
North wall  standard  none     none       4  1,540.00     0.00      0.00       0.00  1,540.00
South wall  standard  none     none       7  2,695.00     0.00      0.00       0.00  2,695.00
Total                                        4,235.00     0.00      0.00       0.00  4,235.00
