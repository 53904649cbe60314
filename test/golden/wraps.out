OPTIONS ($) for Pier, placed Mon 2027-01-11 08:00
   Mix       Blanket  Heater  Wrap  Released              Bare                      Rent  Heating  Blankets  Mix extra     Total        Job
   standard  none     none    none  Fri 2027-01-15 12:00  Fri 2027-01-15 12:00  1,925.00     0.00      0.00       0.00  1,925.00  +2,095.80
*  standard  none     none    R-2   Tue 2027-01-12 07:00  Mon 2027-01-18 07:00    770.00     0.00    214.20       0.00    984.20      +0.00
   standard  none     none    R-5   Tue 2027-01-12 07:00  Thu 2027-01-21 12:00    770.00     0.00    412.00       0.00  1,182.00    +197.80
   standard  R-2      none    none  Mon 2027-01-18 12:00  Mon 2027-01-18 12:00  3,080.00     0.00    232.80       0.00  3,312.80  +2,713.60
   standard  R-2      none    R-2   Tue 2027-01-12 07:00  Mon 2027-01-18 07:00    770.00     0.00    232.80       0.00  1,002.80     +18.60
   standard  R-2      none    R-5   Tue 2027-01-12 07:00  Fri 2027-01-22 10:00    770.00     0.00    567.20       0.00  1,337.20    +353.00
   standard  R-5      none    none  Mon 2027-01-25 07:00  Mon 2027-01-25 07:00  5,775.00     0.00    582.00       0.00  6,357.00  +5,372.80
   standard  R-5      none    R-2   Tue 2027-01-12 07:00  Mon 2027-01-18 07:00    770.00     0.00    354.20       0.00  1,124.20    +140.00
   standard  R-5      none    R-5   Tue 2027-01-12 07:00  Fri 2027-01-22 10:00    770.00     0.00    480.00       0.00  1,250.00    +265.80

OPTIONS ($) for Wall, placed Tue 2027-01-12 08:00
   Mix       Blanket  Heater  Wrap  Released              Bare                    Rent  Heating  Blankets  Mix extra   Total    Job
*  standard  R-5      none    none  Wed 2027-01-13 07:00  Wed 2027-01-13 07:00  385.00     0.00    140.00       0.00  525.00  +0.00

* marks the plan's choice. "Job" is what another choice would add to the whole job,
counting its effect on later pours, or "stuck" if they couldn't all be done.

RELEASE DATES
Pour  Forms   Placed                Released              Bare                  Weakest psi  Gap F
Pier  panels  Mon 2027-01-11 08:00  Tue 2027-01-12 07:00  Mon 2027-01-18 07:00          952   14.7
Wall  panels  Tue 2027-01-12 08:00  Wed 2027-01-13 07:00  Wed 2027-01-13 07:00        1,062    1.4

FORM RENT ($)
Forms   From        Through     Days  Per day      Rent
panels  2027-01-11  2027-01-13     3   385.00  1,155.00

COSTS ($)
Pour   Mix       Blanket  Heater  Wrap  Days      Rent  Heating  Blankets  Mix extra     Total
Pier   standard  none     none    R-2      2    770.00     0.00    214.20       0.00    984.20
Wall   standard  R-5      none    none     1    385.00     0.00    140.00       0.00    525.00
Total                                         1,155.00     0.00    354.20       0.00  1,509.20
