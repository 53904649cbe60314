OPTIONS ($) for Wall, placed Mon 2027-01-11 08:00
   Mix       Blanket  Heater   Released                  Rent  Heating  Blankets  Mix extra     Total      Job
   standard  none     propane  Wed 2027-01-13 07:00  1,155.00   598.80      0.00       0.00  1,753.80  +635.47
   standard  R-5      none     Wed 2027-01-13 07:00  1,155.00     0.00    174.00       0.00  1,329.00  +210.67
   standard  R-5      propane  Tue 2027-01-12 11:00    770.00   435.80    140.00       0.00  1,345.80  +227.47
   fast      none     propane  Tue 2027-01-12 07:00    770.00   414.20      0.00     208.33  1,392.53  +274.20
*  fast      R-5      none     Tue 2027-01-12 07:00    770.00     0.00    140.00     208.33  1,118.33    +0.00
   fast      R-5      propane  Tue 2027-01-12 07:00    770.00   414.20    140.00     208.33  1,532.53  +414.20
x  mix standard, blanket none, heater none: freezes before it has 500 psi
x  mix fast, blanket none, heater none: freezes before it has 500 psi

* marks the plan's choice. "Job" is what another choice would add to the whole job,
counting its effect on later pours, or "stuck" if they couldn't all be done.

RELEASE DATES
Pour  Forms        Placed                Released              Weakest psi  Gap F
Wall  wall panels  Mon 2027-01-11 08:00  Tue 2027-01-12 07:00        2,522    1.7

FORM RENT ($)
Forms        From        Through     Days  Per day    Rent
wall panels  2027-01-11  2027-01-12     2   385.00  770.00

COSTS ($)
Pour   Mix   Blanket  Heater  Days    Rent  Heating  Blankets  Mix extra     Total
Wall   fast  R-5      none       2  770.00     0.00    140.00     208.33  1,118.33
Total                               770.00     0.00    140.00     208.33  1,118.33

WARNINGS
Wall: if left bare, the gap reaches 41.3 F on Tue 2027-01-12 07:30
