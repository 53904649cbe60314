OPTIONS ($) for Wall, placed Mon 2027-01-11 08:00
   Mix   Blanket  Heater   Released                Rent  Heating  Blankets  Mix extra     Total      Job
*  fast  none     none     Mon 2027-01-11 17:00  385.00     0.00      0.00   1,250.00  1,635.00    +0.00
   fast  none     propane  Mon 2027-01-11 17:00  385.00   235.00      0.00   1,250.00  1,870.00  +235.00
   fast  R-5      none     Mon 2027-01-11 17:00  385.00     0.00    106.00   1,250.00  1,741.00  +106.00
   fast  R-5      propane  Mon 2027-01-11 17:00  385.00   235.00    106.00   1,250.00  1,976.00  +341.00

* marks the plan's choice. "Job" is what another choice would add to the whole job,
counting its effect on later pours, or "stuck" if they couldn't all be done.

RELEASE DATES
Pour  Forms        Placed                Released              Weakest psi  Gap F
Wall  wall panels  Mon 2027-01-11 08:00  Mon 2027-01-11 17:00        1,682   16.9

FORM RENT ($)
Forms        From        Through     Days  Per day    Rent
wall panels  2027-01-11  2027-01-11     1   385.00  385.00

COSTS ($)
Pour   Mix   Blanket  Heater  Days    Rent  Heating  Blankets  Mix extra     Total
Wall   fast  none     none       1  385.00     0.00      0.00   1,250.00  1,635.00
Total                               385.00     0.00      0.00   1,250.00  1,635.00

WARNINGS
Wall: the concrete passes 160 F, reaching 182.9 F on Mon 2027-01-11 23:00
Wall: if left bare, the gap reaches 50.9 F on Tue 2027-01-12 03:30
Wall: the forecast ends too soon to check the week after release
