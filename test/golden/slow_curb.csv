date,low_f,high_f,wind_mph
2027-01-11,15,27,15
2027-01-12,15,27,15
2027-01-13,15,27,15
2027-01-14,15,27,15
2027-01-15,15,27,15
2027-01-16,15,27,15
2027-01-17,15,27,15
2027-01-18,15,27,15
2027-01-19,15,27,15
2027-01-20,15,27,15
