date,low_f,high_f,wind_mph
2027-03-01,40,55,8
2027-03-02,40,55,8
2027-03-03,40,55,8
2027-03-04,40,55,8
2027-03-05,40,55,8
2027-03-06,40,55,8
2027-03-07,40,55,8
2027-03-08,40,55,8
2027-03-09,40,55,8
2027-03-10,40,55,8
2027-03-11,40,55,8
2027-03-12,40,55,8
2027-03-13,40,55,8
2027-03-14,40,55,8
2027-03-15,40,55,8
2027-03-16,40,55,8
2027-03-17,40,55,8
2027-03-18,40,55,8
2027-03-19,40,55,8
2027-03-20,40,55,8
2027-03-21,40,55,8
2027-03-22,40,55,8
2027-03-23,40,55,8
2027-03-24,40,55,8
2027-03-25,40,55,8
2027-03-26,40,55,8
2027-03-27,40,55,8
2027-03-28,40,55,8
2027-03-29,40,55,8
2027-03-30,40,55,8
2027-03-31,40,55,8
