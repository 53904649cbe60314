OPTIONS ($) for A 1, placed Mon 2027-03-01 08:00
   Mix       Blanket  Heater  Released                  Rent  Heating  Blankets  Mix extra     Total     Job
*  standard  none     none    Thu 2027-03-04 07:00  1,540.00     0.00      0.00       0.00  1,540.00   +0.00
   fast      none     none    Tue 2027-03-02 07:00    770.00     0.00      0.00     833.33  1,603.33  +63.33

OPTIONS ($) for A 2, placed Mon 2027-03-29 08:00
   Mix   Blanket  Heater  Released                  Rent  Heating  Blankets  Mix extra     Total    Job
*  fast  none     none    Tue 2027-03-30 07:00  1,670.00     0.00      0.00     833.33  2,503.33  +0.00
x  mix standard, blanket none, heater none: is still in its forms when the forecast ends

OPTIONS ($) for B 1, placed Mon 2027-03-01 08:00
   Mix   Blanket  Heater  Released               Rent  Heating  Blankets  Mix extra   Total    Job
*  fast  none     none    Tue 2027-03-02 07:00  10.00     0.00      0.00     208.33  218.33  +0.00

OPTIONS ($) for B 2, placed Mon 2027-03-29 08:00
   Mix   Blanket  Heater  Released                Rent  Heating  Blankets  Mix extra   Total    Job
*  fast  none     none    Tue 2027-03-30 07:00  110.00     0.00      0.00       4.86  114.86  +0.00
x  mix standard, blanket none, heater none: is still in its forms when the forecast ends

OPTIONS ($) for C 1, placed Mon 2027-03-01 08:00
   Mix       Blanket  Heater  Released                  Rent  Heating  Blankets  Mix extra     Total      Job
   standard  none     none    Thu 2027-03-04 07:00  1,540.00     0.00      0.00       0.00  1,540.00  +561.67
*  fast      none     none    Tue 2027-03-02 07:00    770.00     0.00      0.00     208.33    978.33    +0.00

OPTIONS ($) for C 2, placed Mon 2027-03-29 08:00
   Mix   Blanket  Heater  Released                  Rent  Heating  Blankets  Mix extra     Total    Job
*  fast  none     none    Tue 2027-03-30 07:00  1,670.00     0.00      0.00     208.33  1,878.33  +0.00
x  mix standard, blanket none, heater none: is still in its forms when the forecast ends

* marks the plan's choice. "Job" is what another choice would add to the whole job,
counting its effect on later pours, or "stuck" if they couldn't all be done.

RELEASE DATES
Pour  Forms  Placed                Released              Weakest psi  Gap F
A 1   A      Mon 2027-03-01 08:00  Thu 2027-03-04 07:00        2,133    2.8
A 2   A      Mon 2027-03-29 08:00  Tue 2027-03-30 07:00        2,502   10.4
B 1   B      Mon 2027-03-01 08:00  Tue 2027-03-02 07:00        2,502   10.4
B 2   B      Mon 2027-03-29 08:00  Tue 2027-03-30 07:00        2,502   10.4
C 1   C      Mon 2027-03-01 08:00  Tue 2027-03-02 07:00        2,502   10.4
C 2   C      Mon 2027-03-29 08:00  Tue 2027-03-30 07:00        2,502   10.4

FORM RENT ($)
Forms  From        Through     Days  Per day    Trip      Rent
A      2027-03-01  2027-03-04     4   385.00    0.00  1,540.00
A      2027-03-29  2027-03-30     2   385.00  900.00  1,670.00
B      2027-03-01  2027-03-02     2     5.00    0.00     10.00
B      2027-03-29  2027-03-30     2     5.00  100.00    110.00
C      2027-03-01  2027-03-02     2   385.00    0.00    770.00
C      2027-03-29  2027-03-30     2   385.00  900.00  1,670.00

COSTS ($)
Pour   Mix       Blanket  Heater  Days      Rent  Heating  Blankets  Mix extra     Total
A 1    standard  none     none       4  1,540.00     0.00      0.00       0.00  1,540.00
A 2    fast      none     none       2  1,670.00     0.00      0.00     833.33  2,503.33
B 1    fast      none     none       2     10.00     0.00      0.00     208.33    218.33
B 2    fast      none     none       2    110.00     0.00      0.00       4.86    114.86
C 1    fast      none     none       2    770.00     0.00      0.00     208.33    978.33
C 2    fast      none     none       2  1,670.00     0.00      0.00     208.33  1,878.33
Total                                   5,770.00     0.00      0.00   1,463.18  7,233.18

WARNINGS
A 2: the forecast ends too soon to check the week after release
A: a longer forecast may allow a cheaper plan
B 2: the forecast ends too soon to check the week after release
B: a longer forecast may allow a cheaper plan
C 2: the forecast ends too soon to check the week after release
