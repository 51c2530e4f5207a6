pen,date,fast_days,loss_pct
M1,2027-02-27,3,0.4
M1,2027-05-13,3,0.4
M1,2027-07-27,3,0.4
M1,2027-10-10,3,0.4
M1,2027-12-24,3,0.4
M1,2028-03-08,3,0.4
M2,2027-02-28,3,0.4
M2,2027-05-14,3,0.4
M2,2027-07-28,3,0.4
M2,2027-10-11,3,0.4
M2,2027-12-25,3,0.4
M2,2028-03-09,3,0.4
M3,2027-03-01,3,0.4
M3,2027-05-15,3,0.4
M3,2027-07-29,3,0.4
M3,2027-10-12,3,0.4
M3,2027-12-26,3,0.4
M3,2028-03-10,3,0.4
M4,2027-03-02,3,0.4
M4,2027-05-16,3,0.4
M4,2027-07-30,3,0.4
M4,2027-10-13,3,0.4
M4,2027-12-27,3,0.4
M4,2028-03-11,3,0.4
M5,2027-03-03,3,0.4
M5,2027-05-17,3,0.4
M5,2027-07-31,3,0.4
M5,2027-10-14,3,0.4
M5,2027-12-28,3,0.4
M5,2028-03-12,3,0.4
M6,2027-03-04,3,0.4
M6,2027-05-18,3,0.4
M6,2027-08-01,3,0.4
M6,2027-10-15,3,0.4
M6,2027-12-29,3,0.4
M6,2028-03-13,3,0.4
M7,2027-03-05,3,0.4
M7,2027-05-19,3,0.4
M7,2027-08-02,3,0.4
M7,2027-10-16,3,0.4
M7,2027-12-30,3,0.4
M7,2028-03-14,3,0.4
M8,2027-03-06,3,0.4
M8,2027-05-20,3,0.4
M8,2027-08-03,3,0.4
M8,2027-10-17,3,0.4
M8,2027-12-31,3,0.4
M8,2028-03-15,3,0.4
M9,2027-03-07,3,0.4
M9,2027-05-21,3,0.4
M9,2027-08-04,3,0.4
M9,2027-10-18,3,0.4
M9,2028-01-01,3,0.4
M9,2028-03-16,3,0.4
M10,2027-03-08,3,0.4
M10,2027-05-22,3,0.4
M10,2027-08-05,3,0.4
M10,2027-10-19,3,0.4
M10,2028-01-02,3,0.4
M10,2028-03-17,3,0.4
M11,2027-03-09,3,0.4
M11,2027-05-23,3,0.4
M11,2027-08-06,3,0.4
M11,2027-10-20,3,0.4
M11,2028-01-03,3,0.4
M11,2028-03-18,3,0.4
M12,2027-03-10,3,0.4
M12,2027-05-24,3,0.4
M12,2027-08-07,3,0.4
M12,2027-10-21,3,0.4
M12,2028-01-04,3,0.4
M12,2028-03-19,3,0.4
M13,2027-03-11,3,0.4
M13,2027-05-25,3,0.4
M13,2027-08-08,3,0.4
M13,2027-10-22,3,0.4
M13,2028-01-05,3,0.4
M13,2028-03-20,3,0.4
M14,2027-03-12,3,0.4
M14,2027-05-26,3,0.4
M14,2027-08-09,3,0.4
M14,2027-10-23,3,0.4
M14,2028-01-06,3,0.4
M14,2028-03-21,3,0.4
M15,2027-03-13,3,0.4
M15,2027-05-27,3,0.4
M15,2027-08-10,3,0.4
M15,2027-10-24,3,0.4
M15,2028-01-07,3,0.4
M15,2028-03-22,3,0.4
M16,2027-03-14,3,0.4
M16,2027-05-28,3,0.4
M16,2027-08-11,3,0.4
M16,2027-10-25,3,0.4
M16,2028-01-08,3,0.4
M16,2028-03-23,3,0.4
