date,pellet_mm,kg
2027-01-11,9,20000
2027-01-18,4.5,5000
2027-01-18,7,9000
