OPTIONS ($) for North wall, placed Mon 2027-03-01 08:00
   Mix       Blanket  Heater  Released                  Rent  Heating  Blankets  Mix extra     Total     Job
*  standard  none     none    Thu 2027-03-04 07:00  1,540.00     0.00      0.00       0.00  1,540.00   +0.00
   fast      none     none    Tue 2027-03-02 07:00    770.00     0.00      0.00     833.33  1,603.33  +63.33

OPTIONS ($) for South wall, placed Mon 2027-03-29 08:00
   Mix       Blanket  Heater  Released                  Rent  Heating  Blankets  Mix extra     Total     Job
*  standard  none     none    Thu 2027-04-01 07:00  2,440.00     0.00      0.00       0.00  2,440.00   +0.00
   fast      none     none    Tue 2027-03-30 07:00  1,670.00     0.00      0.00     833.33  2,503.33  +63.33

* marks the plan's choice. "Job" is what another choice would add to the whole job,
counting its effect on later pours, or "stuck" if they couldn't all be done.

RELEASE DATES
Pour        Forms   Placed                Released              Weakest psi  Gap F
North wall  panels  Mon 2027-03-01 08:00  Thu 2027-03-04 07:00        2,133    2.8
South wall  panels  Mon 2027-03-29 08:00  Thu 2027-04-01 07:00        2,133    2.8

FORM RENT ($)
Forms   From        Through     Days  Per day    Trip      Rent
panels  2027-03-01  2027-03-04     4   385.00    0.00  1,540.00
panels  2027-03-29  2027-04-01     4   385.00  900.00  2,440.00

COSTS ($)
Pour        Mix       Blanket  Heater  Days      Rent  Heating  Blankets  Mix extra     Total
North wall  standard  none     none       4  1,540.00     0.00      0.00       0.00  1,540.00
South wall  standard  none     none       4  2,440.00     0.00      0.00       0.00  2,440.00
Total                                        3,980.00     0.00      0.00       0.00  3,980.00
