pour,forms,mix,blanket,heater,placed,released,rent_days,form_rent,heating,blankets,mix_extra,total
sent 1,sent,fast,none,none,2027-03-01 08:00,2027-03-02 07:00,2,770.00,0.00,0.00,277.78,1047.78
sent 2,sent,fast,none,none,2027-03-15 08:00,2027-03-16 07:00,2,1670.00,0.00,0.00,277.78,1947.78
kept 1,kept,standard,none,none,2027-03-01 08:00,2027-03-04 07:00,4,1540.00,0.00,0.00,0.00,1540.00
kept 2,kept,fast,none,none,2027-03-15 08:00,2027-03-16 07:00,12,4620.00,0.00,0.00,277.78,4897.78
