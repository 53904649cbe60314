date,low_f,high_f,wind_mph
2027-01-11,60,60,5
2027-01-12,60,60,5
2027-01-13,60,60,5
2027-01-14,60,60,5
2027-01-15,60,60,5
2027-01-16,60,60,5
2027-01-17,60,60,5
2027-01-18,60,60,5
2027-01-19,60,60,5
