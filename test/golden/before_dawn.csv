date,low_f,high_f,wind_mph
2027-01-11,45,60,8
2027-01-12,45,60,8
2027-01-13,45,60,8
2027-01-14,45,60,8
2027-01-15,45,60,8
2027-01-16,45,60,8
2027-01-17,45,60,8
2027-01-18,45,60,8
2027-01-19,45,60,8
2027-01-20,45,60,8
2027-01-21,45,60,8
2027-01-22,45,60,8
