weight_g,fcr,2,4,6,8,10,12,14,16,18,20
100,0.85,0.36,0.70,1.06,1.40,1.70,1.96,2.12,2.08,1.70,0.85
200,0.88,0.29,0.57,0.86,1.13,1.37,1.58,1.71,1.68,1.37,0.69
300,0.90,0.26,0.50,0.76,1.00,1.21,1.39,1.52,1.48,1.21,0.61
500,0.94,0.22,0.43,0.66,0.87,1.05,1.21,1.32,1.29,1.05,0.53
750,0.98,0.20,0.39,0.59,0.78,0.95,1.09,1.19,1.16,0.95,0.47
1000,1.02,0.19,0.37,0.56,0.73,0.89,1.02,1.11,1.09,0.89,0.45
1500,1.07,0.17,0.33,0.50,0.67,0.81,0.93,1.01,0.99,0.81,0.40
2000,1.12,0.16,0.31,0.48,0.63,0.76,0.88,0.95,0.93,0.76,0.38
3000,1.19,0.15,0.29,0.44,0.58,0.70,0.80,0.87,0.86,0.70,0.35
4000,1.25,0.14,0.27,0.41,0.55,0.66,0.76,0.83,0.81,0.66,0.33
5000,1.30,0.14,0.26,0.40,0.52,0.64,0.73,0.79,0.78,0.64,0.32
7000,1.38,0.13,0.25,0.37,0.49,0.60,0.69,0.75,0.73,0.60,0.30
