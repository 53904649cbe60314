date,low_f,high_f,wind_mph
2027-01-11,50,62,3
2027-01-12,50,62,3
2027-01-13,50,62,3
2027-01-14,12,26,18
2027-01-15,12,26,18
2027-01-16,12,26,18
2027-01-17,12,26,18
2027-01-18,12,26,18
2027-01-19,12,26,18
2027-01-20,12,26,18
