OPTIONS ($) for Wall, placed Mon 2027-01-11 08:00
   Mix   Blanket  Heater  Released                  Rent  Heating  Blankets  Mix extra     Total    Job
*  slag  none     none    Wed 2027-01-13 13:00  1,155.00     0.00      0.00      55.56  1,210.56  +0.00
x  mix lean, blanket none, heater none: the lab curve never reaches the required strength

* marks the plan's choice. "Job" is what another choice would add to the whole job,
counting its effect on later pours, or "stuck" if they couldn't all be done.

RELEASE DATES
Pour  Forms   Placed                Released              Weakest psi  Gap F
Wall  panels  Mon 2027-01-11 08:00  Wed 2027-01-13 13:00        2,013    2.5

FORM RENT ($)
Forms   From        Through     Days  Per day      Rent
panels  2027-01-11  2027-01-13     3   385.00  1,155.00

COSTS ($)
Pour   Mix   Blanket  Heater  Days      Rent  Heating  Blankets  Mix extra     Total
Wall   slag  none     none       3  1,155.00     0.00      0.00      55.56  1,210.56
Total                               1,155.00     0.00      0.00      55.56  1,210.56
