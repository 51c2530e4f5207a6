pellet_mm,smallest_fish_g,capacity_kg,stock_kg
4.5,150,40000,14000
7,500,100000,31000
9,1500,300000,52000
