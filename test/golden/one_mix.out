OPTIONS ($) for Wall, placed Mon 2027-01-11 08:00
   Mix   Blanket  Heater  Released                Rent  Heating  Blankets  Mix extra   Total    Job
*  fast  none     none    Tue 2027-01-12 05:00  100.00     0.00      0.00     555.56  655.56  +0.00

* marks the plan's choice. "Job" is what another choice would add to the whole job,
counting its effect on later pours, or "stuck" if they couldn't all be done.

RELEASE DATES
Pour  Forms   Placed                Released              Weakest psi  Gap F
Wall  panels  Mon 2027-01-11 08:00  Tue 2027-01-12 05:00        2,006    5.8

FORM RENT ($)
Forms   From        Through     Days  Per day    Rent
panels  2027-01-11  2027-01-12     2    50.00  100.00

COSTS ($)
Pour   Mix   Blanket  Heater  Days    Rent  Heating  Blankets  Mix extra   Total
Wall   fast  none     none       2  100.00     0.00      0.00     555.56  655.56
Total                               100.00     0.00      0.00     555.56  655.56

WARNINGS
Wall: the forecast ends too soon to check the week after release
