pellet_mm,smallest_fish_g,capacity_kg,stock_kg
3,80,60000,20000
4.5,200,100000,30000
7,500,200000,60000
9,1500,400000,40000
12,3000,400000,0
