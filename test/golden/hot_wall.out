OPTIONS ($) for Wall, placed Mon 2027-01-11 08:00
   Mix   Blanket  Heater   Released                Rent  Heating  Blankets  Mix extra     Total      Job
*  fast  none     none     Mon 2027-01-11 15:00  385.00     0.00      0.00     625.00  1,010.00    +0.00
   fast  none     propane  Mon 2027-01-11 15:00  385.00   235.00      0.00     625.00  1,245.00  +235.00
   fast  R-5      none     Mon 2027-01-11 15:00  385.00     0.00    106.00     625.00  1,116.00  +106.00
   fast  R-5      propane  Mon 2027-01-11 15:00  385.00   235.00    106.00     625.00  1,351.00  +341.00

* marks the plan's choice. "Job" is what another choice would add to the whole job,
counting its effect on later pours, or "stuck" if they couldn't all be done.

RELEASE DATES
Pour  Forms        Placed                Released              Weakest psi  Gap F
Wall  wall panels  Mon 2027-01-11 08:00  Mon 2027-01-11 15:00        1,083    9.9

FORM RENT ($)
Forms        From        Through     Days  Per day    Rent
wall panels  2027-01-11  2027-01-11     1   385.00  385.00

COSTS ($)
Pour   Mix   Blanket  Heater  Days    Rent  Heating  Blankets  Mix extra     Total
Wall   fast  none     none       1  385.00     0.00      0.00     625.00  1,010.00
Total                               385.00     0.00      0.00     625.00  1,010.00

WARNINGS
Wall: the concrete passes 160 F, reaching 167.3 F on Mon 2027-01-11 18:00
