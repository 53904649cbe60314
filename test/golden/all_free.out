pour,forms,mix,blanket,heater,placed,released,rent_days,form_rent,heating,blankets,mix_extra,total
Wall,panels,fast,none,none,2027-01-11 08:00,2027-01-12 07:00,2,0.00,0.00,0.00,0.00,0.00
Deck,panels,fast,R-5,none,2027-01-13 08:00,2027-01-14 07:00,2,0.00,0.00,0.00,0.00,0.00
