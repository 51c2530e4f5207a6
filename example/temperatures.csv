date,celsius
2022-01-03,6.7
2022-01-10,6.5
2022-01-17,6.0
2022-01-24,5.6
2022-01-31,5.1
2022-02-07,5.0
2022-02-14,5.2
2022-02-21,5.3
2022-02-28,5.7
2022-03-07,5.8
2022-03-14,6.0
2022-03-21,6.3
2022-03-28,5.9
2022-04-04,6.6
2022-04-11,7.1
2022-04-18,7.7
2022-04-25,7.5
2022-05-02,7.3
2022-05-09,7.5
2022-05-16,8.0
2022-05-23,8.8
2022-05-30,9.4
2022-06-06,10.3
2022-06-13,10.5
2022-06-20,11.3
2022-06-27,12.0
2022-07-04,12.1
2022-07-11,13.5
2022-07-18,14.2
2022-07-25,15.1
2022-08-01,14.8
2022-08-08,14.5
2022-08-15,14.4
2022-08-22,14.3
2022-08-29,14.7
2022-09-05,14.7
2022-09-12,14.2
2022-09-19,13.5
2022-09-26,12.9
2022-10-03,13.4
2022-10-10,12.6
2022-10-17,12.3
2022-10-24,12.1
2022-10-31,10.8
2022-11-07,10.4
2022-11-14,10.6
2022-11-21,9.1
2022-11-28,8.5
2022-12-05,8.1
2022-12-12,7.3
2022-12-19,7.2
2022-12-26,6.7
2023-01-02,5.8
2023-01-09,5.9
2023-01-16,5.8
2023-01-23,5.9
2023-01-30,6.1
2023-02-06,5.9
2023-02-13,5.8
2023-02-20,5.3
2023-02-27,5.5
2023-03-06,5.3
2023-03-13,5.4
2023-03-20,5.2
2023-03-27,5.2
2023-04-03,5.4
2023-04-10,6.3
2023-04-17,6.0
2023-04-24,6.0
2023-05-01,6.8
2023-05-08,8.0
2023-05-15,8.8
2023-05-22,8.6
2023-05-29,8.0
2023-06-05,9.0
2023-06-12,9.3
2023-06-19,9.4
2023-06-26,10.6
2023-07-03,11.8
2023-07-10,12.4
2023-07-17,13.0
2023-07-24,13.6
2023-07-31,14.8
2023-08-07,15.2
2023-08-14,15.5
2023-08-21,15.8
2023-08-28,14.7
2023-09-04,15.3
2023-09-11,15.6
2023-09-18,15.5
2023-09-25,13.9
2023-10-02,13.2
2023-10-09,13.3
2023-10-16,11.9
2023-10-23,11.4
2023-10-30,11.5
2023-11-06,10.4
2023-11-13,10.7
2023-11-20,10.4
2023-11-27,9.7
2023-12-04,9.2
2023-12-11,8.9
2023-12-18,8.4
2023-12-25,8.2
2024-01-01,7.4
2024-01-08,6.8
2024-01-15,6.7
2024-01-22,6.3
2024-01-29,5.7
2024-02-05,5.8
2024-02-12,6.1
2024-02-19,5.8
2024-02-26,5.3
2024-03-04,5.3
2024-03-11,5.4
2024-03-18,5.5
2024-03-25,6.3
2024-04-01,6.2
2024-04-08,7.0
2024-04-15,7.0
2024-04-22,7.1
2024-04-29,7.9
2024-05-06,8.9
2024-05-13,9.8
2024-05-20,10.4
2024-05-27,10.9
2024-06-03,11.5
2024-06-10,12.2
2024-06-17,12.6
2024-06-24,13.1
2024-07-01,13.8
2024-07-08,14.1
2024-07-15,14.8
2024-07-22,15.3
2024-07-29,16.5
2024-08-05,16.6
2024-08-12,16.2
2024-08-19,15.8
2024-08-26,15.7
2024-09-02,16.0
2024-09-09,15.4
2024-09-16,15.3
2024-09-23,15.9
2024-09-30,13.9
2024-10-07,12.8
2024-10-14,12.6
2024-10-21,12.3
2024-10-28,11.9
2024-11-04,11.2
2024-11-11,10.9
2024-11-18,10.5
2024-11-25,9.6
2024-12-02,10.1
2024-12-09,9.5
2024-12-16,8.6
2024-12-23,8.0
2024-12-30,7.3
2025-01-06,6.9
2025-01-13,5.6
2025-01-20,5.2
2025-01-27,5.3
2025-02-03,4.8
2025-02-10,4.7
2025-02-17,5.0
2025-02-24,5.3
2025-03-03,5.8
2025-03-10,5.3
2025-03-17,5.4
2025-03-24,5.6
2025-03-31,6.1
2025-04-07,6.8
2025-04-14,6.3
2025-04-21,7.2
2025-04-28,7.1
2025-05-05,8.0
2025-05-12,7.9
2025-05-19,8.6
2025-05-26,9.8
2025-06-02,10.3
2025-06-09,10.9
2025-06-16,11.9
2025-06-23,12.4
2025-06-30,12.8
2025-07-07,14.0
2025-07-14,14.9
2025-07-21,14.9
2025-07-28,16.6
2025-08-04,15.8
2025-08-11,16.3
2025-08-18,16.0
2025-08-25,15.9
2025-09-01,16.1
2025-09-08,15.9
2025-09-15,15.9
2025-09-22,14.5
2025-09-29,13.3
2025-10-06,13.3
2025-10-13,12.3
2025-10-20,11.4
2025-10-27,10.3
2025-11-03,10.6
2025-11-10,10.6
2025-11-17,10.7
2025-11-24,9.7
2025-12-01,9.1
2025-12-08,8.1
2025-12-15,8.0
2025-12-22,8.1
2025-12-29,7.2
2026-01-05,7.3
2026-01-12,7.2
2026-01-19,6.6
2026-01-26,5.6
2026-02-02,5.9
2026-02-09,5.6
2026-02-16,5.3
2026-02-23,5.4
2026-03-02,5.6
2026-03-09,6.1
2026-03-16,5.9
2026-03-23,6.5
2026-03-30,7.2
2026-04-06,7.9
2026-04-13,8.1
2026-04-20,8.2
2026-04-27,9.0
2026-05-04,9.4
2026-05-11,9.9
2026-05-18,11.0
2026-05-25,11.3
2026-06-01,10.7
2026-06-08,11.0
2026-06-15,10.6
2026-06-22,11.6
2026-06-29,12.3
2026-07-06,12.4
2026-07-13,12.8
2026-07-20,13.7
2026-07-27,14.0
2026-08-03,15.0
2026-08-10,15.0
2026-08-17,15.6
2026-08-24,16.4
2026-08-31,17.0
2026-09-07,16.2
2026-09-14,16.3
2026-09-21,14.7
2026-09-28,13.7
2026-10-05,12.2
2026-10-12,12.5
2026-10-19,11.5
2026-10-26,11.1
2026-11-02,10.6
2026-11-09,10.2
2026-11-16,9.5
2026-11-23,9.2
2026-11-30,9.5
2026-12-07,8.9
2026-12-14,8.5
2026-12-21,8.4
2026-12-28,7.7
2027-01-04,6.7
