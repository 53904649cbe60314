date,low_f,high_f,wind_mph
2027-01-11,50,62,3
2027-01-12,50,62,3
2027-01-13,50,62,3
2027-01-14,50,62,3
2027-01-15,50,62,3
2027-01-16,50,62,3
2027-01-17,50,62,3
2027-01-18,50,62,3
2027-01-19,50,62,3
