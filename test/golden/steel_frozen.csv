date,low_f,high_f,wind_mph
2027-01-11,10,10,25
2027-01-12,10,10,25
2027-01-13,10,10,25
2027-01-14,10,10,25
2027-01-15,10,10,25
2027-01-16,10,10,25
2027-01-17,10,10,25
2027-01-18,10,10,25
2027-01-19,10,10,25
2027-01-20,10,10,25
2027-01-21,10,10,25
2027-01-22,10,10,25
