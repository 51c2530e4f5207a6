pen,date,fast_days,loss_pct
M1,2027-03-16,4,0.4
M2,2027-03-17,4,0.4
M3,2027-06-08,3,0.4
M4,2027-06-09,3,0.4
M5,2027-08-24,3,0.6
M6,2027-08-25,3,0.6
