OPTIONS ($) for Wall, placed Mon 2027-01-11 08:00
   Mix   Blanket  Heater  Wrap  Released              Bare                    Rent  Heating  Blankets  Mix extra   Total    Job
*  fast  none     none    none  Tue 2027-01-12 15:00  Tue 2027-01-12 15:00  100.00     0.00      0.00     277.78  377.78  +0.00
x  mix standard, blanket none, heater none, wrap none: has no safe bare week in the forecast

* marks the plan's choice. "Job" is what another choice would add to the whole job,
counting its effect on later pours, or "stuck" if they couldn't all be done.

RELEASE DATES
Pour  Forms   Placed                Released              Bare                  Weakest psi  Gap F
Wall  panels  Mon 2027-01-11 08:00  Tue 2027-01-12 15:00  Tue 2027-01-12 15:00        2,852    2.7

FORM RENT ($)
Forms   From        Through     Days  Per day    Rent
panels  2027-01-11  2027-01-12     2    50.00  100.00

COSTS ($)
Pour   Mix   Blanket  Heater  Wrap  Days    Rent  Heating  Blankets  Mix extra   Total
Wall   fast  none     none    none     2  100.00     0.00      0.00     277.78  377.78
Total                                     100.00     0.00      0.00     277.78  377.78

WARNINGS
panels: a longer forecast may allow a cheaper plan
