pour,forms,mix,blanket,heater,wrap,placed,released,bare,rent_days,form_rent,heating,blankets,mix_extra,total
Wall,wall panels,fast,none,none,none,2027-01-11 08:00,2027-01-11 15:00,2027-01-11 15:00,1,385.00,0.00,0.00,625.00,1010.00
