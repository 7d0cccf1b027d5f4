2025-11-20,2025-12-19
2024-11-21,2024-12-21,17002: 4.3 9.8 5.0 6.6 1.6 1.2 5.4 7.7 4.7 3.4 3.7 1.0 3.0 8.0 3.6 -0.8 1.0 1.3 5.8 4.6 3.9 3.1 0.8 2.7 -0.3 3.1 2.8 3.7 2.0 -0.0 4.5
2024-12-22,2025-01-17,17204: 6.4 8.9 5.9 3.8 3.4 1.7 4.0 4.2 2.9 -0.8 -1.3 -4.4 -3.9 -7.8 -6.6 -6.6 -6.1 -6.7 -3.4 -4.2 -0.7 -0.6 1.3 2.4 4.7 2.2 -0.2
2025-01-18,2025-02-18,18572: 2.1 5.5 2.2 5.9 1.4 -0.8 -0.8 -0.7 -1.8 0.7 -3.1 0.5 -1.1 2.4 1.2 -1.8 0.2 5.5 4.2 3.7 2.2 0.2 -1.0 -3.0 -4.6 -2.5 2.5 3.6 4.2 4.2 1.8 2.5
2025-02-19,2025-03-23,17015: 2.3 1.8 -2.2 -2.8 -4.3 -2.7 2.1 3.1 0.9 -0.0 -0.5 2.1 3.3 3.5 9.3 8.6 7.8 7.9 7.9 10.9 9.5 8.1 6.3 6.5 6.2 7.6 5.9 4.3 6.0 8.4 8.9 8.4 9.4
2025-03-24,2025-04-21,14098: 8.2 3.7 6.0 5.8 3.6 -0.2 5.3 7.4 8.8 7.0 7.5 10.8 9.0 9.5 7.2 8.3 6.3 6.3 6.6 9.6 10.7 9.2 9.3 9.6 9.9 8.3 10.9 11.6 12.0
2025-04-22,2025-05-22,10341: 11.5 13.6 16.2 14.0 11.0 9.1 8.5 11.4 11.8 12.2 13.3 15.3 15.1 17.9 13.5 16.9 14.1 13.4 11.0 14.2 11.7 14.4 17.0 17.3 16.8 17.8 14.8 14.8 11.8 11.9 15.2
2025-05-23,2025-06-20,9316: 11.8 14.2 17.9 14.8 18.8 26.3 23.1 20.8 18.9 12.3 11.3 15.3 15.6 17.9 18.1 18.1 19.5 16.9 18.4 19.3 16.6 13.8 14.4 21.9 24.7 25.7 23.2 22.8 21.5
2025-06-21,2025-07-21,9672: 21.8 20.4 17.2 17.7 15.9 20.9 20.7 21.0 24.1 23.9 17.9 16.8 22.5 20.1 23.9 23.9 22.0 18.6 18.2 14.4 15.0 15.2 15.4 16.8 17.8 18.6 20.5 22.2 22.7 18.8 17.9
2025-07-22,2025-08-20,9380: 22.0 27.0 24.7 25.7 22.5 21.5 19.7 20.2 21.7 21.8 20.7 20.5 18.9 20.5 19.7 20.4 22.5 20.5 23.7 17.6 16.9 20.0 19.2 17.2 16.9 21.1 24.6 20.0 18.4 17.1
2025-08-21,2025-09-21,9958: 17.3 21.0 22.3 21.6 20.9 18.1 19.9 17.1 18.3 15.5 14.6 13.8 16.0 18.3 18.0 18.2 15.7 15.7 16.7 19.1 15.8 18.1 16.3 15.8 15.0 14.1 15.6 20.9 20.7 19.4 19.4 18.9
2025-09-22,2025-10-19,9771: 21.6 25.0 23.1 20.5 15.9 17.3 18.2 15.1 16.4 14.6 11.7 12.2 11.8 10.8 10.2 10.0 7.7 13.8 16.6 12.8 13.7 13.4 12.6 16.1 16.2 12.2 11.0 6.9
2025-10-20,2025-11-19,16188: 8.4 10.4 10.7 10.8 10.6 11.4 9.2 9.8 10.7 6.9 2.6 -0.3 2.1 1.1 3.1 2.8 0.7 3.1 -2.3 0.5 -2.3 1.2 5.5 2.5 1.3 -1.1 1.5 0.6 4.1 6.9 3.3
2025-11-20,2025-12-19,14515: 3.9 3.7 4.4 9.0 9.8 10.4 8.4 4.3 6.9 9.4 9.4 9.5 9.5 8.6 6.9 8.5 8.0 2.6 3.5 3.2 0.3 5.3 10.3 6.0 7.0 5.7 5.6 3.9 4.2 7.1
2025-12-20,2026-01-02,3352: 8.3 8.6 5.9 7.0 6.4 3.0 5.4 2.8 -0.1 1.6 1.5 3.0 1.8 -0.6
