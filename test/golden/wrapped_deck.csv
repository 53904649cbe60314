date,low_f,high_f,wind_mph
2027-01-11,20,34,12
2027-01-12,20,34,12
2027-01-13,20,34,12
2027-01-14,20,34,12
2027-01-15,20,34,12
2027-01-16,20,34,12
2027-01-17,20,34,12
2027-01-18,20,34,12
2027-01-19,20,34,12
2027-01-20,20,34,12
2027-01-21,20,34,12
2027-01-22,20,34,12
