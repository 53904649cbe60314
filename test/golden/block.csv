date,low_f,high_f,wind_mph
2027-01-11,20,34,12
2027-01-12,20,34,12
2027-01-13,20,34,12
2027-01-14,20,34,12
2027-01-15,20,34,12
2027-01-16,20,34,12
2027-01-17,20,34,12
2027-01-18,20,34,12
2027-01-19,20,34,12
2027-01-20,20,34,12
2027-01-21,20,34,12
2027-01-22,20,34,12
2027-01-23,20,34,12
2027-01-24,20,34,12
2027-01-25,20,34,12
2027-01-26,20,34,12
2027-01-27,20,34,12
2027-01-28,20,34,12
2027-01-29,20,34,12
2027-01-30,20,34,12
2027-01-31,20,34,12
2027-02-01,20,34,12
2027-02-02,20,34,12
2027-02-03,20,34,12
2027-02-04,20,34,12
2027-02-05,20,34,12
2027-02-06,20,34,12
2027-02-07,20,34,12
2027-02-08,20,34,12
2027-02-09,20,34,12
2027-02-10,20,34,12
2027-02-11,20,34,12
2027-02-12,20,34,12
2027-02-13,20,34,12
2027-02-14,20,34,12
2027-02-15,20,34,12
2027-02-16,20,34,12
2027-02-17,20,34,12
2027-02-18,20,34,12
2027-02-19,20,34,12
