date,low_f,high_f,wind_mph
2027-01-11,85,85,2
2027-01-12,85,85,2
2027-01-13,85,85,2
2027-01-14,85,85,2
