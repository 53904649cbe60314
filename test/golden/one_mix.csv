date,low_f,high_f,wind_mph
2027-01-11,35,50,10
2027-01-12,35,50,10
2027-01-13,35,50,10
2027-01-14,35,50,10
2027-01-15,35,50,10
