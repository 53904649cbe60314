OPTIONS ($) for A, placed Mon 2027-01-11 08:00
   Mix       Blanket  Heater  Released                Rent  Heating  Blankets  Mix extra   Total    Job
   standard  none     none    Sat 2027-01-16 07:00  300.00     0.00      0.00       0.00  300.00  stuck
*  fast      none     none    Tue 2027-01-12 05:00  100.00     0.00      0.00     555.56  655.56  +0.00

OPTIONS ($) for B, placed Sat 2027-01-16 08:00
   Mix   Blanket  Heater  Released                Rent  Heating  Blankets  Mix extra   Total    Job
*  fast  none     none    Sun 2027-01-17 05:00  250.00     0.00      0.00     555.56  805.56  +0.00

* marks the plan's choice. "Job" is what another choice would add to the whole job,
counting its effect on later pours, or "stuck" if they couldn't all be done.

RELEASE DATES
Pour  Forms   Placed                Released              Weakest psi  Gap F
A     panels  Mon 2027-01-11 08:00  Tue 2027-01-12 05:00        2,006    5.8
B     panels  Sat 2027-01-16 08:00  Sun 2027-01-17 05:00        2,006    5.8

FORM RENT ($)
Forms   From        Through     Days  Per day    Rent
panels  2027-01-11  2027-01-17     7    50.00  350.00

COSTS ($)
Pour   Mix   Blanket  Heater  Days    Rent  Heating  Blankets  Mix extra     Total
A      fast  none     none       2  100.00     0.00      0.00     555.56    655.56
B      fast  none     none       5  250.00     0.00      0.00     555.56    805.56
Total                               350.00     0.00      0.00   1,111.12  1,461.12

WARNINGS
B: the forecast ends too soon to check the week after release
panels: a longer forecast may allow a cheaper plan
