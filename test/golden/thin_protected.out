OPTIONS ($) for Wall, placed Mon 2027-01-11 08:00
   Mix       Blanket  Heater   Wrap  Released              Bare                      Rent  Heating  Blankets  Mix extra     Total        Job
   standard  none     propane  none  Wed 2027-01-13 07:00  Wed 2027-01-13 07:00  1,155.00   598.80      0.00       0.00  1,753.80    +601.47
   standard  none     propane  R-5   Wed 2027-01-13 07:00  Wed 2027-01-13 08:00  1,155.00   598.80    106.00       0.00  1,859.80    +707.47
   standard  R-5      none     none  Wed 2027-01-13 07:00  Wed 2027-01-13 07:00  1,155.00     0.00    174.00       0.00  1,329.00    +176.67
   standard  R-5      none     R-5   Wed 2027-01-13 07:00  Wed 2027-01-13 08:00  1,155.00     0.00    174.00       0.00  1,329.00    +176.67
   standard  R-5      propane  none  Thu 2027-01-14 07:00  Thu 2027-01-14 07:00  1,540.00   783.40    208.00       0.00  2,531.40  +1,379.07
   standard  R-5      propane  R-5   Tue 2027-01-12 11:00  Wed 2027-01-13 07:00    770.00   435.80    174.00       0.00  1,379.80    +227.47
   fast      none     propane  none  Tue 2027-01-12 07:00  Tue 2027-01-12 07:00    770.00   414.20      0.00     208.33  1,392.53    +240.20
   fast      none     propane  R-5   Tue 2027-01-12 07:00  Tue 2027-01-12 08:00    770.00   414.20    106.00     208.33  1,498.53    +346.20
   fast      R-5      none     none  Wed 2027-01-13 07:00  Wed 2027-01-13 07:00  1,155.00     0.00    174.00     208.33  1,537.33    +385.00
*  fast      R-5      none     R-5   Tue 2027-01-12 07:00  Wed 2027-01-13 07:00    770.00     0.00    174.00     208.33  1,152.33      +0.00
   fast      R-5      propane  none  Thu 2027-01-14 07:00  Thu 2027-01-14 07:00  1,540.00   783.40    208.00     208.33  2,739.73  +1,587.40
   fast      R-5      propane  R-5   Tue 2027-01-12 07:00  Wed 2027-01-13 07:00    770.00   414.20    174.00     208.33  1,566.53    +414.20
x  mix standard, blanket none, heater none, wrap none: freezes before it has 500 psi
x  mix standard, blanket none, heater none, wrap R-5: freezes before it has 500 psi
x  mix fast, blanket none, heater none, wrap none: freezes before it has 500 psi
x  mix fast, blanket none, heater none, wrap R-5: freezes before it has 500 psi

* marks the plan's choice. "Job" is what another choice would add to the whole job,
counting its effect on later pours, or "stuck" if they couldn't all be done.

RELEASE DATES
Pour  Forms        Placed                Released              Bare                  Weakest psi  Gap F
Wall  wall panels  Mon 2027-01-11 08:00  Tue 2027-01-12 07:00  Wed 2027-01-13 07:00        2,522    1.7

FORM RENT ($)
Forms        From        Through     Days  Per day    Rent
wall panels  2027-01-11  2027-01-12     2   385.00  770.00

COSTS ($)
Pour   Mix   Blanket  Heater  Wrap  Days    Rent  Heating  Blankets  Mix extra     Total
Wall   fast  R-5      none    R-5      2  770.00     0.00    174.00     208.33  1,152.33
Total                                     770.00     0.00    174.00     208.33  1,152.33
