date,pellet_mm,kg
2027-01-08,3,0
2027-01-12,7,37513
2027-01-16,7,48221
2027-01-20,7,41618
2027-01-24,4.5,3727
2027-01-24,7,43397
2027-01-28,4.5,5175
2027-01-28,7,43421
