date,low_f,high_f,wind_mph
2027-01-11,50,50,25
2027-01-12,50,50,25
2027-01-13,50,50,25
2027-01-14,50,50,25
2027-01-15,50,50,25
2027-01-16,50,50,25
2027-01-17,50,50,25
2027-01-18,50,50,25
2027-01-19,50,50,25
2027-01-20,50,50,25
2027-01-21,50,50,25
2027-01-22,50,50,25
