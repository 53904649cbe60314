OPTIONS ($) for A, placed Mon 2027-03-01 08:00
   Mix   Blanket  Heater  Released                Rent  Heating  Blankets  Mix extra     Total    Job
*  fast  none     none    Mon 2027-03-01 21:00  200.00     0.00      0.00     833.33  1,033.33  +0.00

OPTIONS ($) for B, placed Tue 2027-03-02 08:00
   Mix   Blanket  Heater  Released                Rent  Heating  Blankets  Mix extra     Total    Job
*  fast  none     none    Tue 2027-03-02 21:00  200.00     0.00      0.00     833.33  1,033.33  +0.00

OPTIONS ($) for C, placed Thu 2027-03-04 08:00
   Mix   Blanket  Heater  Released                Rent  Heating  Blankets  Mix extra     Total    Job
*  fast  none     none    Thu 2027-03-04 21:00  200.00     0.00      0.00     833.33  1,033.33  +0.00

OPTIONS ($) for D, placed Sun 2027-03-07 08:00
   Mix   Blanket  Heater  Released                Rent  Heating  Blankets  Mix extra     Total    Job
*  fast  none     none    Sun 2027-03-07 21:00  200.00     0.00      0.00     833.33  1,033.33  +0.00

OPTIONS ($) for E, placed Mon 2027-03-15 08:00
   Mix   Blanket  Heater  Released                Rent  Heating  Blankets  Mix extra     Total    Job
*  fast  none     none    Mon 2027-03-15 21:00  200.00     0.00      0.00     833.33  1,033.33  +0.00

* marks the plan's choice. "Job" is what another choice would add to the whole job,
counting its effect on later pours, or "stuck" if they couldn't all be done.

RELEASE DATES
Pour  Forms   Placed                Released              Weakest psi  Gap F
A     panels  Mon 2027-03-01 08:00  Mon 2027-03-01 21:00        1,014    8.2
B     panels  Tue 2027-03-02 08:00  Tue 2027-03-02 21:00        1,014    8.2
C     panels  Thu 2027-03-04 08:00  Thu 2027-03-04 21:00        1,014    8.2
D     panels  Sun 2027-03-07 08:00  Sun 2027-03-07 21:00        1,014    8.2
E     panels  Mon 2027-03-15 08:00  Mon 2027-03-15 21:00        1,014    8.2

FORM RENT ($)
Forms   From        Through     Days  Per day  Trip    Rent
panels  2027-03-01  2027-03-02     2   200.00  0.00  400.00
panels  2027-03-04  2027-03-04     1   200.00  0.00  200.00
panels  2027-03-07  2027-03-07     1   200.00  0.00  200.00
panels  2027-03-15  2027-03-15     1   200.00  0.00  200.00

COSTS ($)
Pour   Mix   Blanket  Heater  Days      Rent  Heating  Blankets  Mix extra     Total
A      fast  none     none       1    200.00     0.00      0.00     833.33  1,033.33
B      fast  none     none       1    200.00     0.00      0.00     833.33  1,033.33
C      fast  none     none       1    200.00     0.00      0.00     833.33  1,033.33
D      fast  none     none       1    200.00     0.00      0.00     833.33  1,033.33
E      fast  none     none       1    200.00     0.00      0.00     833.33  1,033.33
Total                               1,000.00     0.00      0.00   4,166.65  5,166.65
