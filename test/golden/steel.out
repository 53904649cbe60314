OPTIONS ($) for Wall, placed Mon 2027-01-11 08:00
   Mix   Blanket  Heater  Released                Rent  Heating  Blankets  Mix extra   Total    Job
*  fast  none     none    Tue 2027-01-12 21:00  770.00     0.00      0.00     208.33  978.33  +0.00

* marks the plan's choice. "Job" is what another choice would add to the whole job,
counting its effect on later pours, or "stuck" if they couldn't all be done.

RELEASE DATES
Pour  Forms        Placed                Released              Weakest psi  Gap F
Wall  wall panels  Mon 2027-01-11 08:00  Tue 2027-01-12 21:00        1,524    0.7

FORM RENT ($)
Forms        From        Through     Days  Per day    Rent
wall panels  2027-01-11  2027-01-12     2   385.00  770.00

COSTS ($)
Pour   Mix   Blanket  Heater  Days    Rent  Heating  Blankets  Mix extra   Total
Wall   fast  none     none       2  770.00     0.00      0.00     208.33  978.33
Total                               770.00     0.00      0.00     208.33  978.33

WARNINGS
Wall: before release, the gap reaches 13.1 F on Mon 2027-01-11 08:30
