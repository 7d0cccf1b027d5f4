2025-10-01,2025-10-30
2024-07-07,2024-11-19,56078: 20.8 19.2 15.7 13.3 14.7 14.5 16.4 20.0 18.7 20.8 17.8 17.2 17.6 18.9 21.5 21.9 23.1 23.0 22.7 23.1 22.3 21.5 24.1 19.9 26.0 24.2 24.9 23.0 21.4 19.6 17.6 18.6 14.0 19.8 17.4 19.4 20.2 18.5 22.9 22.1 21.0 23.8 21.7 18.6 22.4 25.6 20.7 21.7 18.6 17.9 18.5 15.6 19.0 20.8 20.9 18.1 21.8 20.9 23.0 27.9 25.6 22.1 24.7 24.0 23.7 22.1 19.1 20.2 18.8 13.9 11.5 12.3 14.2 15.7 14.8 16.6 15.0 14.2 14.8 16.0 17.0 13.7 16.0 17.9 10.4 12.3 11.8 16.0 19.5 15.2 13.2 16.0 15.7 12.1 10.2 12.1 10.2 11.4 12.6 13.6 13.1 12.4 8.6 9.3 11.1 10.0 10.3 9.3 8.1 6.8 4.7 2.6 6.1 5.3 3.2 4.7 7.3 6.4 6.6 4.2 7.0 9.8 10.8 6.7 5.5 7.5 7.3 7.5 5.9 5.6 9.1 2.6 3.8 3.5 6.6 3.5
2024-11-20,2024-12-09,16264: -1.9 0.2 1.6 2.6 5.3 2.8 4.3 7.2 4.0 5.0 -1.8 2.6 3.1 4.2 2.2 -0.0 -1.5 1.6 0.6 -2.7
2024-12-10,2024-12-29,18621: 0.3 -0.9 -2.0 0.1 1.8 2.3 0.2 -0.1 -0.6 -2.1 -1.2 -3.1 1.4 1.0 -0.3 -0.5 1.0 3.3 1.4 6.5
2024-12-30,2025-01-18,17361: 3.1 5.3 6.8 3.5 1.0 2.6 2.8 1.3 -2.6 -2.8 0.6 2.3 3.3 3.3 0.7 -3.0 -6.0 -2.0 1.6 5.4
2025-01-19,2025-02-07,17684: 6.7 5.8 0.3 2.1 2.9 2.9 -1.6 1.2 -0.1 -0.8 -1.9 -0.2 4.6 0.6 -2.7 -1.7 -4.1 -0.2 5.0 3.5
2025-02-08,2025-06-23,73931: 5.1 4.6 2.9 5.0 7.0 4.1 6.3 8.4 6.1 7.1 2.8 0.2 2.8 4.0 4.8 6.0 8.4 6.7 7.4 5.9 2.7 0.8 3.7 3.6 1.7 0.7 1.5 5.1 4.2 3.7 3.5 7.1 6.9 5.4 5.7 3.9 1.9 4.6 3.7 -2.7 3.5 4.2 2.3 4.7 7.1 7.2 4.8 4.9 5.2 5.4 7.9 6.5 9.7 6.5 10.1 5.6 4.8 4.1 5.9 8.3 8.9 6.9 7.8 5.1 4.2 6.4 8.3 9.6 10.7 6.7 3.4 5.4 7.1 10.1 12.5 8.2 8.6 8.2 8.9 11.5 14.5 9.7 11.0 15.4 14.9 10.4 14.2 10.0 14.7 15.7 12.2 12.2 16.4 18.1 19.8 16.2 16.7 13.3 16.4 17.2 18.3 16.5 19.2 18.5 20.9 23.0 23.7 22.1 24.4 22.6 22.2 21.1 23.1 24.9 22.7 24.5 20.2 21.5 20.2 22.6 21.3 21.9 20.6 19.7 20.8 19.6 16.3 20.3 19.5 23.7 26.5 22.7 23.9 19.3 19.8 18.2
2025-06-24,2025-07-13,6382: 17.2 16.8 19.5 19.9 20.1 22.2 28.0 22.5 25.9 23.6 17.9 17.4 18.3 19.9 18.0 16.9 14.0 14.1 10.4 12.3
2025-07-14,2025-08-02,6035: 18.0 23.9 20.6 20.9 23.2 20.3 22.3 22.0 18.5 20.5 15.9 19.3 18.3 19.2 17.9 22.6 21.7 21.2 19.7 17.0
2025-08-03,2025-08-22,5706: 21.9 19.8 18.0 19.1 21.1 17.3 20.6 20.5 21.7 19.3 17.8 15.9 18.4 21.2 22.0 18.7 20.8 19.7 18.9 20.3
2025-08-23,2025-09-11,6239: 17.2 17.6 19.2 18.9 22.2 20.9 22.5 18.5 16.7 15.5 15.4 13.6 17.4 15.5 19.4 17.1 18.2 19.6 21.9 19.1
2025-09-12,2025-09-30,6414: 17.6 18.3 19.7 19.1 17.0 18.5 18.8 17.0 16.3 11.7 14.6 13.5 12.9 13.4 17.9 14.2 12.8 11.6 13.6
2025-10-01,2025-10-30,14790: 16.0 14.5 18.4 17.7 12.6 5.7 11.9 12.8 9.9 12.7 14.4 18.3 16.7 14.1 15.0 10.9 9.9 8.0 7.5 5.6 3.8 3.3 6.2 7.4 8.0 9.5 11.2 11.7 15.6 14.3
2025-10-31,2025-11-29,14902: 8.6 10.5 12.8 11.0 7.5 10.3 11.2 10.2 5.9 10.7 11.5 11.1 7.6 6.1 9.3 10.2 9.6 7.8 7.8 4.5 6.1 6.8 6.3 9.8 7.2 4.7 4.2 4.0 2.2 4.3
2025-11-30,2025-12-29,20206: 1.8 2.4 0.2 5.7 3.0 2.4 0.8 0.8 3.0 2.4 -1.4 -2.9 -1.7 -2.8 -0.6 0.7 0.2 2.4 7.7 8.9 6.1 5.0 1.7 1.7 -2.0 1.3 -0.3 -0.4 4.4 7.5
2025-12-30,2026-01-28,19257: 3.0 1.1 -0.2 -0.7 0.4 3.4 5.8 6.7 5.8 3.8 4.4 7.3 6.3 5.1 4.8 2.7 3.9 1.4 1.5 -0.4 2.7 4.1 4.4 3.5 -0.3 1.8 6.3 5.7 3.4 3.3
2026-01-29,2026-02-27,17682: -1.0 -3.0 -2.6 2.6 3.5 5.5 8.2 4.8 4.0 5.3 4.5 3.4 2.3 4.8 2.0 6.3 6.9 9.5 4.4 7.3 4.2 8.1 6.6 6.4 4.8 9.8 9.3 4.8 5.1 7.3
