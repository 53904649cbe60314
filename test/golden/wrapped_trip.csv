date,low_f,high_f,wind_mph
2027-01-11,31,44,5
2027-01-12,28,46,12
2027-01-13,24,40,8
2027-01-14,22,36,15
2027-01-15,27,46,11
2027-01-16,33,50,7
2027-01-17,35,50,14
2027-01-18,30,43,10
2027-01-19,18,36,6
2027-01-20,12,28,13
2027-01-21,9,23,9
2027-01-22,14,33,5
2027-01-23,22,39,12
2027-01-24,28,43,8
2027-01-25,30,43,15
2027-01-26,26,44,11
2027-01-27,21,37,7
2027-01-28,19,33,14
2027-01-29,25,44,10
2027-01-30,32,49,6
2027-01-31,36,51,13
2027-02-01,38,51,9
2027-02-02,33,51,5
2027-02-03,29,45,12
2027-02-04,27,41,8
2027-02-05,30,49,15
2027-02-06,34,51,11
2027-02-07,37,52,7
2027-02-08,35,48,14
2027-02-09,31,49,10
2027-02-10,28,44,6
2027-02-11,32,46,13
2027-02-12,36,55,9
2027-02-13,39,56,5
2027-02-14,40,55,12
