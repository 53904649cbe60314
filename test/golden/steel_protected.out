OPTIONS ($) for Wall, placed Mon 2027-01-11 08:00
   Mix   Blanket  Heater  Wrap  Released              Bare                      Rent  Heating  Blankets  Mix extra     Total        Job
   fast  R-5      none    none  Thu 2027-01-14 13:00  Thu 2027-01-14 13:00  1,540.00     0.00    208.00     208.33  1,956.33  +1,155.00
*  fast  R-5      none    R-5   Mon 2027-01-11 16:00  Thu 2027-01-14 13:00    385.00     0.00    208.00     208.33    801.33      +0.00
x  mix fast, blanket none, heater none, wrap none: passes its gap while covered
x  mix fast, blanket none, heater none, wrap R-5: passes its gap while covered

* marks the plan's choice. "Job" is what another choice would add to the whole job,
counting its effect on later pours, or "stuck" if they couldn't all be done.

RELEASE DATES
Pour  Forms        Placed                Released              Bare                  Weakest psi  Gap F
Wall  wall panels  Mon 2027-01-11 08:00  Mon 2027-01-11 16:00  Thu 2027-01-14 13:00        1,504    2.0

FORM RENT ($)
Forms        From        Through     Days  Per day    Rent
wall panels  2027-01-11  2027-01-11     1   385.00  385.00

COSTS ($)
Pour   Mix   Blanket  Heater  Wrap  Days    Rent  Heating  Blankets  Mix extra   Total
Wall   fast  R-5      none    R-5      1  385.00     0.00    208.00     208.33  801.33
Total                                     385.00     0.00    208.00     208.33  801.33

WARNINGS
Wall: the concrete passes 160 F, reaching 165.9 F on Mon 2027-01-11 19:00
