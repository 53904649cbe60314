date,low_f,high_f,wind_mph
2027-01-11,34,40,10
2027-01-12,34,40,10
2027-01-13,34,40,10
2027-01-14,34,40,10
2027-01-15,15,28,15
2027-01-16,15,28,15
2027-01-17,15,28,15
2027-01-18,15,28,15
2027-01-19,15,28,15
2027-01-20,15,28,15
2027-01-21,15,28,15
