pour,forms,mix,blanket,heater,placed,released,rent_days,form_rent,heating,blankets,mix_extra,total
Wall,panels,fast,none,none,2027-01-11 08:00,2027-01-12 05:00,2,100.00,0.00,0.00,555.56,655.56
