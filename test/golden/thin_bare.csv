date,low_f,high_f,wind_mph
2027-01-11,10,10,25
2027-01-12,10,10,25
2027-01-13,10,10,25
2027-01-14,10,10,25
2027-01-15,10,10,25
2027-01-16,10,10,25
2027-01-17,10,10,25
2027-01-18,10,10,25
2027-01-19,10,10,25
2027-01-20,10,10,25
2027-01-21,10,10,25
2027-01-22,10,10,25
2027-01-23,10,10,25
2027-01-24,10,10,25
2027-01-25,10,10,25
2027-01-26,10,10,25
2027-01-27,10,10,25
2027-01-28,10,10,25
2027-01-29,10,10,25
2027-01-30,10,10,25
2027-01-31,10,10,25
2027-02-01,10,10,25
2027-02-02,10,10,25
2027-02-03,10,10,25
2027-02-04,10,10,25
2027-02-05,10,10,25
2027-02-06,10,10,25
2027-02-07,10,10,25
2027-02-08,10,10,25
2027-02-09,10,10,25
