date,low_f,high_f,wind_mph
2027-01-11,85,85,2
2027-01-12,85,85,2
2027-01-13,85,85,2
2027-01-14,85,85,2
2027-01-15,85,85,2
2027-01-16,85,85,2
2027-01-17,85,85,2
2027-01-18,85,85,2
2027-01-19,85,85,2
2027-01-20,85,85,2
2027-01-21,85,85,2
2027-01-22,85,85,2
