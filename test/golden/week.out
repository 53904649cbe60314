OPTIONS ($) for A, placed Mon 2027-01-11 08:00
   Mix       Blanket  Heater  Released                Rent  Heating  Blankets  Mix extra   Total    Job
*  standard  none     none    Tue 2027-01-12 15:00  770.00     0.00      0.00       0.00  770.00  +0.00

OPTIONS ($) for B, placed Mon 2027-01-11 18:00
   Mix       Blanket  Heater  Released                Rent  Heating  Blankets  Mix extra   Total    Job
*  standard  none     none    Tue 2027-01-12 16:00  770.00     0.00      0.00       0.00  770.00  +0.00

* marks the plan's choice. "Job" is what another choice would add to the whole job,
counting its effect on later pours, or "stuck" if they couldn't all be done.

RELEASE DATES
Pour  Forms       Placed                Released              Weakest psi  Gap F
A     first set   Mon 2027-01-11 08:00  Tue 2027-01-12 15:00        1,380    2.7
B     second set  Mon 2027-01-11 18:00  Tue 2027-01-12 16:00        1,010    3.2

FORM RENT ($)
Forms       From        Through     Days  Per day    Rent
first set   2027-01-11  2027-01-12     2   385.00  770.00
second set  2027-01-11  2027-01-12     2   385.00  770.00

COSTS ($)
Pour   Mix       Blanket  Heater  Days      Rent  Heating  Blankets  Mix extra     Total
A      standard  none     none       2    770.00     0.00      0.00       0.00    770.00
B      standard  none     none       2    770.00     0.00      0.00       0.00    770.00
Total                                   1,540.00     0.00      0.00       0.00  1,540.00

WARNINGS
B: the forecast ends too soon to check the week after release
