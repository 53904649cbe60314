date,low_f,high_f,wind_mph
2027-01-11,70,85,5
2027-01-12,70,85,5
2027-01-13,70,85,5
2027-01-14,70,85,5
2027-01-15,70,85,5
2027-01-16,70,85,5
2027-01-17,10,25,15
2027-01-18,10,25,15
2027-01-19,10,25,15
