pour,forms,mix,blanket,heater,placed,released,rent_days,form_rent,heating,blankets,mix_extra,total
equal 1,equal,fast,none,none,2027-03-02 08:00,2027-03-03 07:00,2,200.00,0.00,0.00,833.33,1033.33
equal 2,equal,fast,none,none,2027-03-08 08:00,2027-03-09 07:00,6,600.00,0.00,0.00,833.33,1433.33
under 1,under,fast,none,none,2027-03-02 08:00,2027-03-03 07:00,2,200.00,0.00,0.00,833.33,1033.33
under 2,under,fast,none,none,2027-03-08 08:00,2027-03-09 07:00,2,599.99,0.00,0.00,833.33,1433.32
unpriced 1,unpriced,fast,none,none,2027-03-02 08:00,2027-03-03 07:00,2,200.00,0.00,0.00,833.33,1033.33
unpriced 2,unpriced,fast,none,none,2027-03-08 08:00,2027-03-09 07:00,6,600.00,0.00,0.00,833.33,1433.33
