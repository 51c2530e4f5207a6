pen,fish,weight_g,pellet_mm,harvest_g,harvest_fast_days,monthly_loss_pct
M1,148200,2850,9,5200,7,0.9
M2,151600,2400,9,5200,7,0.9
M3,162900,1380,7,5000,7,0.8
M4,158400,1120,7,5000,7,0.8
M5,181000,410,4.5,4800,7,1.1
M6,184500,290,4.5,4800,7,1.1
