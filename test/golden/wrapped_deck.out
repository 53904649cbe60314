pour,time,outside_f,coldest_f,warmest_f,gap_f,weakest_psi
Deck,2027-01-11 08:00,22.9,60.0,60.0,0.0,0
Deck,2027-01-11 09:00,24.8,60.2,61.0,0.8,0
Deck,2027-01-11 10:00,27.0,60.6,61.5,0.9,0
Deck,2027-01-11 11:00,29.2,61.7,62.5,0.8,0
Deck,2027-01-11 12:00,31.1,64.3,64.7,0.4,0
Deck,2027-01-11 13:00,32.7,68.1,68.4,0.3,0
Deck,2027-01-11 14:00,33.7,72.4,73.7,1.3,45
Deck,2027-01-11 15:00,34.0,77.5,80.1,2.6,156
Deck,2027-01-11 16:00,33.8,83.0,87.1,4.1,282
Deck,2027-01-11 17:00,33.3,88.6,94.2,5.7,430
Deck,2027-01-11 18:00,32.5,93.7,100.8,7.1,605
Deck,2027-01-11 19:00,31.4,98.2,106.5,8.3,807
Deck,2027-01-11 20:00,30.0,101.6,110.8,9.2,1033
Deck,2027-01-11 21:00,28.6,103.9,113.8,9.8,1279
Deck,2027-01-11 22:00,27.0,105.2,115.4,10.2,1537
Deck,2027-01-11 23:00,25.4,105.6,115.9,10.3,1801
Deck,2027-01-12 00:00,24.0,105.4,115.6,10.3,2019
Deck,2027-01-12 01:00,22.6,104.6,114.7,10.1,2095
Deck,2027-01-12 02:00,21.5,103.4,113.3,9.9,2169
Deck,2027-01-12 03:00,20.7,102.1,111.6,9.5,2240
Deck,2027-01-12 04:00,20.2,100.5,109.7,9.2,2309
Deck,2027-01-12 05:00,20.0,98.9,107.7,8.8,2374
Deck,2027-01-12 06:00,20.3,97.3,105.6,8.4,2436
Deck,2027-01-12 07:00,21.3,95.6,103.6,8.0,2496
Deck,2027-01-12 08:00,22.9,98.7,102.2,3.5,2557
Deck,2027-01-12 09:00,24.8,99.0,101.4,2.4,2621
Deck,2027-01-12 10:00,27.0,98.9,100.9,2.0,2685
Deck,2027-01-12 11:00,29.2,98.6,100.3,1.8,2749
Deck,2027-01-12 12:00,31.1,98.1,99.8,1.7,2812
Deck,2027-01-12 13:00,32.7,97.6,99.3,1.7,2874
Deck,2027-01-12 14:00,33.7,97.1,98.8,1.6,2935
Deck,2027-01-12 15:00,34.0,96.6,98.2,1.6,2996
Deck,2027-01-12 16:00,33.8,96.1,97.6,1.6,3055
Deck,2027-01-12 17:00,33.3,95.5,97.1,1.6,3114
Deck,2027-01-12 18:00,32.5,94.9,96.4,1.6,3171
Deck,2027-01-12 19:00,31.4,94.3,95.8,1.6,3228
Deck,2027-01-12 20:00,30.0,93.6,95.1,1.6,3283
Deck,2027-01-12 21:00,28.6,92.9,94.4,1.6,3337
Deck,2027-01-12 22:00,27.0,92.1,93.7,1.6,3390
Deck,2027-01-12 23:00,25.4,91.4,93.0,1.6,3412
Deck,2027-01-13 00:00,24.0,90.6,92.2,1.6,3426
Deck,2027-01-13 01:00,22.6,89.7,91.4,1.6,3440
Deck,2027-01-13 02:00,21.5,88.9,90.5,1.7,3454
Deck,2027-01-13 03:00,20.7,88.0,89.7,1.7,3467
Deck,2027-01-13 04:00,20.2,87.1,88.8,1.7,3481
Deck,2027-01-13 05:00,20.0,86.3,87.9,1.6,3493
Deck,2027-01-13 06:00,20.3,85.4,87.0,1.6,3506
Deck,2027-01-13 07:00,21.3,84.6,86.2,1.6,3518
