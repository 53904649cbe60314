date,low_f,high_f,wind_mph
2027-01-11,50,50,25
2027-01-12,50,50,25
2027-01-13,50,50,25
2027-01-14,50,50,25
2027-01-15,50,50,25
2027-01-16,50,50,25
2027-01-17,50,50,25
2027-01-18,50,50,25
2027-01-19,50,50,25
2027-01-20,50,50,25
2027-01-21,50,50,25
2027-01-22,50,50,25
2027-01-23,50,50,25
2027-01-24,50,50,25
2027-01-25,50,50,25
2027-01-26,50,50,25
2027-01-27,50,50,25
2027-01-28,50,50,25
2027-01-29,50,50,25
2027-01-30,50,50,25
