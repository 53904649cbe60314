OPTIONS ($) for Pier, placed Mon 2027-01-11 08:00
   Mix       Blanket  Heater  Released                Rent  Heating  Blankets  Mix extra   Total    Job
*  standard  none     none    Tue 2027-01-12 03:00  770.00     0.00      0.00       0.00  770.00  +0.00

* marks the plan's choice. "Job" is what another choice would add to the whole job,
counting its effect on later pours, or "stuck" if they couldn't all be done.

RELEASE DATES
Pour  Forms   Placed                Released              Weakest psi  Gap F
Pier  panels  Mon 2027-01-11 08:00  Tue 2027-01-12 03:00          560   10.3

FORM RENT ($)
Forms   From        Through     Days  Per day    Rent
panels  2027-01-11  2027-01-12     2   385.00  770.00

COSTS ($)
Pour   Mix       Blanket  Heater  Days    Rent  Heating  Blankets  Mix extra   Total
Pier   standard  none     none       2  770.00     0.00      0.00       0.00  770.00
Total                                   770.00     0.00      0.00       0.00  770.00

WARNINGS
Pier: if left bare, the gap reaches 51.5 F on Thu 2027-01-14 05:15
