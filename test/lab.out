OPTIONS ($) for A, placed Mon 2027-01-04 08:00
   Mix   Blanket  Heater  Released                  Rent  Heating  Blankets  Mix extra     Total      Job
   slow  none     none    Fri 2027-01-08 08:00  2,000.05     0.00      0.00       0.00  2,000.05  +725.95
*  fast  none     none    Wed 2027-01-06 08:00  1,200.03     0.00      0.00      74.07  1,274.10    +0.00

OPTIONS ($) for B, placed Thu 2027-01-07 08:00
   Mix   Blanket  Heater  Released                  Rent  Heating  Blankets  Mix extra     Total        Job
*  slow  none     none    Sun 2027-01-10 10:00  1,600.04     0.00      0.00       0.00  1,600.04      +0.00
   fast  none     none    Fri 2027-01-08 22:00    800.02     0.00      0.00   2,000.00  2,800.02  +1,199.98

OPTIONS ($) for Roof, placed Tue 2027-01-05 06:00
   Mix   Blanket  Heater  Released                Rent  Heating  Blankets  Mix extra   Total      Job
*  slow  none     none    Thu 2027-01-07 09:00  150.00     0.00      0.00       0.00  150.00    +0.00
   fast  none     none    Wed 2027-01-06 09:00  100.00     0.00      0.00     200.00  300.00  +150.00

* marks the plan's choice. "Job" is what another choice would add to the whole job,
counting its effect on later pours, or "stuck" if they couldn't all be done.

RELEASE DATES
Pour  Forms   Placed                Released              Weakest psi  Gap F
A     panels  Mon 2027-01-04 08:00  Wed 2027-01-06 08:00        2,001    0.0
B     panels  Thu 2027-01-07 08:00  Sun 2027-01-10 10:00        1,512    0.0
Roof  tables  Tue 2027-01-05 06:00  Thu 2027-01-07 09:00        1,000    0.0

FORM RENT ($)
Forms   From        Through     Days  Per day      Rent
panels  2027-01-04  2027-01-10     7   400.01  2,800.07
tables  2027-01-05  2027-01-07     3    50.00    150.00

COSTS ($)
Pour   Mix   Blanket  Heater  Days      Rent  Heating  Blankets  Mix extra     Total
A      fast  none     none       3  1,200.03     0.00      0.00      74.07  1,274.10
B      slow  none     none       4  1,600.04     0.00      0.00       0.00  1,600.04
Roof   slow  none     none       3    150.00     0.00      0.00       0.00    150.00
Total                               2,950.07     0.00      0.00      74.07  3,024.14
