OPTIONS ($) for North, placed Mon 2027-01-11 08:00
   Mix   Blanket  Heater  Released                Rent  Heating  Blankets  Mix extra   Total    Job
*  fast  none     none    Tue 2027-01-12 05:00  199.98     0.00      0.00     300.00  499.98  +0.00
x  mix standard, blanket none, heater none: is still in its forms when the forecast ends

OPTIONS ($) for South, placed Mon 2027-01-11 08:00
   Mix   Blanket  Heater  Released                Rent  Heating  Blankets  Mix extra   Total    Job
*  fast  none     none    Tue 2027-01-12 05:00  200.00     0.00      0.00     300.00  500.00  +0.00
x  mix standard, blanket none, heater none: is still in its forms when the forecast ends

* marks the plan's choice. "Job" is what another choice would add to the whole job,
counting its effect on later pours, or "stuck" if they couldn't all be done.

RELEASE DATES
Pour   Forms      Placed                Released              Weakest psi  Gap F
North  north set  Mon 2027-01-11 08:00  Tue 2027-01-12 05:00        2,006    5.8
South  south set  Mon 2027-01-11 08:00  Tue 2027-01-12 05:00        2,006    5.8

FORM RENT ($)
Forms      From        Through     Days  Per day    Rent
north set  2027-01-11  2027-01-12     2    99.99  199.98
south set  2027-01-11  2027-01-12     2   100.00  200.00

COSTS ($)
Pour   Mix   Blanket  Heater  Days    Rent  Heating  Blankets  Mix extra   Total
North  fast  none     none       2  199.98     0.00      0.00     300.00  499.98
South  fast  none     none       2  200.00     0.00      0.00     300.00  500.00
Total                               399.98     0.00      0.00     600.00  999.98

WARNINGS
North: the forecast ends too soon to check the week after release
north set: a longer forecast may allow a cheaper plan
South: the forecast ends too soon to check the week after release
