pour,forms,mix,blanket,heater,placed,released,rent_days,form_rent,heating,blankets,mix_extra,total
A,panels,fast,none,none,2027-03-01 08:00,2027-03-02 07:00,2,770.00,0.00,0.00,833.33,1603.33
B,panels,fast,none,none,2027-03-05 08:00,2027-03-08 07:00,4,2040.00,0.00,0.00,833.33,2873.33
