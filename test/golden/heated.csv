date,low_f,high_f,wind_mph
2027-01-11,50,62,3
2027-01-12,50,62,3
2027-01-13,50,62,3
2027-01-14,12,26,18
2027-01-15,12,26,18
2027-01-16,12,26,18
2027-01-17,12,26,18
2027-01-18,12,26,18
2027-01-19,12,26,18
2027-01-20,12,26,18
2027-01-21,12,26,18
2027-01-22,12,26,18
2027-01-23,12,26,18
2027-01-24,12,26,18
2027-01-25,12,26,18
2027-01-26,12,26,18
2027-01-27,12,26,18
2027-01-28,12,26,18
2027-01-29,12,26,18
2027-01-30,12,26,18
2027-01-31,12,26,18
2027-02-01,12,26,18
2027-02-02,12,26,18
2027-02-03,12,26,18
2027-02-04,12,26,18
2027-02-05,12,26,18
2027-02-06,12,26,18
2027-02-07,12,26,18
2027-02-08,12,26,18
2027-02-09,12,26,18
2027-02-10,12,26,18
2027-02-11,12,26,18
2027-02-12,12,26,18
2027-02-13,12,26,18
2027-02-14,12,26,18
