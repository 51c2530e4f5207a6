pen,fish,weight_g,pellet_mm,harvest_g,harvest_fast_days,monthly_loss_pct
M1,170000,100,3,5200,7,0.9
M2,170000,190,3,5200,7,0.9
M3,170000,280,4.5,5200,7,0.9
M4,170000,370,4.5,5200,7,0.9
M5,170000,460,4.5,5200,7,0.9
M6,170000,550,7,5200,7,0.9
M7,170000,640,7,5200,7,0.9
M8,170000,730,7,5200,7,0.9
M9,170000,820,7,5200,7,0.9
M10,170000,910,7,5200,7,0.9
M11,170000,1000,7,5200,7,0.9
M12,170000,1090,7,5200,7,0.9
M13,170000,1180,7,5200,7,0.9
M14,170000,1270,7,5200,7,0.9
M15,170000,1360,7,5200,7,0.9
M16,170000,1450,7,5200,7,0.9
