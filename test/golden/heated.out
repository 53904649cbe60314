pour,forms,mix,blanket,heater,wrap,placed,released,bare,rent_days,form_rent,heating,blankets,mix_extra,total
Pier,panels,standard,none,propane,none,2027-01-11 08:00,2027-01-20 10:00,2027-01-20 10:00,10,3850.00,1604.80,0.00,0.00,5454.80
Cap,panels,standard,none,propane,R-5,2027-01-21 08:00,2027-01-22 07:00,2027-01-28 12:00,2,770.00,414.20,310.00,0.00,1494.20
