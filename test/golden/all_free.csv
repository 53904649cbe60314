date,low_f,high_f,wind_mph
2027-01-11,40,55,8
2027-01-12,40,55,8
2027-01-13,40,55,8
2027-01-14,40,55,8
2027-01-15,40,55,8
2027-01-16,40,55,8
2027-01-17,40,55,8
2027-01-18,40,55,8
2027-01-19,40,55,8
2027-01-20,40,55,8
2027-01-21,40,55,8
2027-01-22,40,55,8
2027-01-23,40,55,8
2027-01-24,40,55,8
2027-01-25,40,55,8
2027-01-26,40,55,8
2027-01-27,40,55,8
2027-01-28,40,55,8
2027-01-29,40,55,8
2027-01-30,40,55,8
2027-01-31,40,55,8
