OPTIONS ($) for Block, placed Mon 2027-01-11 08:00
   Mix   Blanket  Heater  Wrap  Released              Bare                       Rent  Heating  Blankets  Mix extra      Total         Job
   fast  R-5      none    none  Wed 2027-02-10 07:00  Wed 2027-02-10 07:00  11,935.00     0.00  1,126.00   1,666.67  14,727.67  +11,165.00
*  fast  R-5      none    R-5   Tue 2027-01-12 07:00  Wed 2027-02-10 07:00     770.00     0.00  1,126.00   1,666.67   3,562.67       +0.00
x  mix fast, blanket none, heater none, wrap none: passes its gap while covered
x  mix fast, blanket none, heater none, wrap R-2: passes its gap while covered
x  mix fast, blanket none, heater none, wrap R-5: passes its gap while covered
x  mix fast, blanket R-2, heater none, wrap none: passes its gap while covered
x  mix fast, blanket R-2, heater none, wrap R-2: passes its gap while covered
x  mix fast, blanket R-2, heater none, wrap R-5: passes its gap while covered
x  mix fast, blanket R-5, heater none, wrap R-2: passes its gap while covered

* marks the plan's choice. "Job" is what another choice would add to the whole job,
counting its effect on later pours, or "stuck" if they couldn't all be done.

RELEASE DATES
Pour   Forms   Placed                Released              Bare                  Weakest psi  Gap F
Block  panels  Mon 2027-01-11 08:00  Tue 2027-01-12 07:00  Wed 2027-02-10 07:00        2,946   15.6

FORM RENT ($)
Forms   From        Through     Days  Per day    Rent
panels  2027-01-11  2027-01-12     2   385.00  770.00

COSTS ($)
Pour   Mix   Blanket  Heater  Wrap  Days    Rent  Heating  Blankets  Mix extra     Total
Block  fast  R-5      none    R-5      2  770.00     0.00  1,126.00   1,666.67  3,562.67
Total                                     770.00     0.00  1,126.00   1,666.67  3,562.67

WARNINGS
Block: the concrete passes 160 F, reaching 176.6 F on Tue 2027-01-12 11:00
