pour,time,outside_f,coldest_f,warmest_f,gap_f,weakest_psi
Curb,2027-01-11 08:00,17.5,50.0,50.0,0.0,0
Curb,2027-01-11 09:00,19.1,49.1,49.8,0.6,0
Curb,2027-01-11 10:00,21.0,48.7,49.4,0.6,0
Curb,2027-01-11 11:00,22.9,48.4,49.0,0.6,0
Curb,2027-01-11 12:00,24.5,48.1,48.6,0.5,0
Curb,2027-01-11 13:00,25.9,47.9,48.4,0.5,0
Curb,2027-01-11 14:00,26.7,47.9,48.4,0.5,0
Curb,2027-01-11 15:00,27.0,48.1,48.6,0.5,0
Curb,2027-01-11 16:00,26.8,48.5,49.0,0.5,0
Curb,2027-01-11 17:00,26.4,49.1,49.6,0.5,0
Curb,2027-01-11 18:00,25.7,49.9,50.4,0.5,0
Curb,2027-01-11 19:00,24.7,50.7,51.3,0.5,0
Curb,2027-01-11 20:00,23.6,51.7,52.3,0.6,0
Curb,2027-01-11 21:00,22.3,52.8,53.4,0.6,0
Curb,2027-01-11 22:00,21.0,54.0,54.6,0.7,7
Curb,2027-01-11 23:00,19.7,55.2,55.9,0.7,16
Curb,2027-01-12 00:00,18.4,56.4,57.2,0.8,25
Curb,2027-01-12 01:00,17.3,57.7,58.5,0.8,35
Curb,2027-01-12 02:00,16.3,58.9,59.8,0.9,45
Curb,2027-01-12 03:00,15.6,60.2,61.1,0.9,56
Curb,2027-01-12 04:00,15.2,61.4,62.4,1.0,67
Curb,2027-01-12 05:00,15.0,62.6,63.6,1.0,79
Curb,2027-01-12 06:00,15.3,63.8,64.9,1.0,91
Curb,2027-01-12 07:00,16.1,65.0,66.0,1.1,104
Curb,2027-01-12 08:00,17.5,66.1,67.1,1.1,117
Curb,2027-01-12 09:00,19.1,67.2,68.2,1.1,131
Curb,2027-01-12 10:00,21.0,68.2,69.3,1.0,145
Curb,2027-01-12 11:00,22.9,69.3,70.3,1.0,159
Curb,2027-01-12 12:00,24.5,70.2,71.2,1.0,174
Curb,2027-01-12 13:00,25.9,71.2,72.2,1.0,190
Curb,2027-01-12 14:00,26.7,72.1,73.0,1.0,206
Curb,2027-01-12 15:00,27.0,72.7,73.8,1.1,222
Curb,2027-01-12 16:00,26.8,73.3,74.4,1.1,239
Curb,2027-01-12 17:00,26.4,73.8,75.0,1.2,256
Curb,2027-01-12 18:00,25.7,74.3,75.5,1.2,273
Curb,2027-01-12 19:00,24.7,74.7,75.9,1.2,290
Curb,2027-01-12 20:00,23.6,75.0,76.2,1.2,306
Curb,2027-01-12 21:00,22.3,75.2,76.5,1.3,319
Curb,2027-01-12 22:00,21.0,75.3,76.6,1.3,333
Curb,2027-01-12 23:00,19.7,75.4,76.7,1.3,346
Curb,2027-01-13 00:00,18.4,75.4,76.7,1.4,360
Curb,2027-01-13 01:00,17.3,75.3,76.7,1.4,373
Curb,2027-01-13 02:00,16.3,75.1,76.5,1.4,386
Curb,2027-01-13 03:00,15.6,74.9,76.4,1.5,400
Curb,2027-01-13 04:00,15.2,74.6,76.1,1.5,413
Curb,2027-01-13 05:00,15.0,74.4,75.8,1.5,426
Curb,2027-01-13 06:00,15.3,74.0,75.5,1.5,439
Curb,2027-01-13 07:00,16.1,73.7,75.1,1.5,452
Curb,2027-01-13 08:00,17.5,73.4,74.8,1.4,465
Curb,2027-01-13 09:00,19.1,73.0,74.4,1.4,477
Curb,2027-01-13 10:00,21.0,72.7,74.0,1.3,490
