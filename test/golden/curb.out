OPTIONS ($) for Curb, placed Mon 2027-01-11 08:00
   Mix   Blanket  Heater  Released                  Rent  Heating  Blankets  Mix extra     Total    Job
*  slow  none     none    Wed 2027-01-13 00:00  1,155.00     0.00      0.00       0.00  1,155.00  +0.00

* marks the plan's choice. "Job" is what another choice would add to the whole job,
counting its effect on later pours, or "stuck" if they couldn't all be done.

RELEASE DATES
Pour  Forms   Placed                Released              Weakest psi  Gap F
Curb  panels  Mon 2027-01-11 08:00  Wed 2027-01-13 00:00          207    1.7

FORM RENT ($)
Forms   From        Through     Days  Per day      Rent
panels  2027-01-11  2027-01-13     3   385.00  1,155.00

COSTS ($)
Pour   Mix   Blanket  Heater  Days      Rent  Heating  Blankets  Mix extra     Total
Curb   slow  none     none       3  1,155.00     0.00      0.00       0.00  1,155.00
Total                               1,155.00     0.00      0.00       0.00  1,155.00

WARNINGS
Curb: if left bare, it freezes with under 500 psi on Fri 2027-01-15 00:00
