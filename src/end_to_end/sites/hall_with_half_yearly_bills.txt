2025-07-18,2025-08-16
2021-01-16,2021-07-19,86795: 1.7 0.7 0.9 1.0 -1.1 -2.0 -1.1 1.2 0.5 4.2 8.0 6.2 5.6 5.1 3.3 3.9 3.6 4.3 0.0 0.7 4.5 6.2 4.4 4.8 2.2 2.3 -0.0 2.4 2.6 2.7 3.6 2.2 2.9 1.6 -0.8 2.3 1.2 3.8 1.7 0.5 1.5 2.9 5.7 6.1 5.7 5.2 8.4 6.6 3.3 2.9 6.4 5.6 5.5 4.2 2.5 5.6 6.0 8.2 9.8 7.6 5.7 6.0 7.3 8.0 7.9 6.1 7.9 10.4 12.1 11.4 8.7 6.6 6.1 8.8 8.4 9.0 10.0 11.3 11.2 5.9 6.3 9.6 9.8 10.1 13.9 15.3 14.1 12.8 13.6 14.7 12.5 14.2 12.3 14.8 12.0 17.2 19.8 18.7 15.7 13.0 10.9 14.2 13.5 13.9 16.1 13.9 17.7 19.0 17.9 15.3 17.6 19.3 20.8 18.6 19.8 21.6 18.8 17.9 20.3 14.8 12.8 16.4 17.2 16.2 15.6 15.3 15.5 18.0 21.7 21.9 19.6 19.8 18.7 21.2 15.4 16.3 16.3 14.3 16.0 17.1 20.1 18.8 16.5 20.3 22.2 24.9 22.8 22.9 26.4 25.8 24.3 23.4 21.3 19.9 19.7 20.5 20.4 22.8 22.1 23.6 20.7 22.5 21.0 21.9 21.2 19.5 18.4 17.4 20.2 22.4 20.5 20.0 19.5 20.0 20.6 20.1 21.7 18.0 20.1 19.0 18.4 13.8 14.2 16.8 18.1
2021-07-20,2022-01-18,95491: 20.5 24.0 23.0 26.4 22.6 26.3 20.8 22.6 23.8 27.4 26.9 24.2 23.6 25.1 22.8 25.1 25.1 26.2 26.8 25.5 25.0 23.4 22.9 23.5 22.5 26.5 29.2 23.1 21.6 23.1 23.2 25.9 27.7 27.0 26.3 24.0 27.6 29.0 30.1 24.4 23.4 19.5 21.9 21.4 24.0 22.0 21.2 18.9 22.7 24.1 19.6 20.1 20.0 19.0 19.0 18.2 15.7 15.1 16.1 18.6 19.3 17.3 18.6 17.6 23.9 20.8 20.1 22.6 20.8 20.3 16.3 18.6 18.4 16.0 13.6 13.7 13.6 14.6 14.2 11.7 9.9 9.1 15.5 14.7 14.6 14.7 16.0 11.8 10.1 11.1 12.8 14.6 14.3 16.5 14.6 14.6 12.9 10.6 6.0 7.1 4.0 4.0 5.6 8.6 10.3 6.4 6.7 7.1 5.5 6.9 9.8 6.8 7.0 6.4 5.3 7.2 5.7 6.8 6.8 9.1 10.4 9.0 6.8 6.7 7.8 10.4 9.3 7.0 6.6 5.7 5.6 3.2 3.2 5.0 4.3 11.7 13.6 9.7 6.5 4.6 -0.2 1.3 5.4 7.9 5.9 7.6 6.3 6.2 10.8 12.0 4.9 2.2 4.3 -0.2 -1.3 -0.3 -0.2 -2.8 1.8 3.7 5.9 1.8 2.6 5.7 4.1 4.6 3.3 3.3 2.0 -2.8 -1.5 1.5 -0.2 1.4 -1.4 1.8 -0.2 -4.7 -5.6 -1.6 -1.4 -0.5 4.5
2022-01-19,2022-07-16,92296: 6.8 1.3 2.3 -0.5 2.3 2.1 1.0 -2.5 -3.1 -1.5 -0.5 1.5 2.0 6.1 4.0 4.4 3.7 7.6 3.9 1.6 -0.8 2.0 3.2 3.3 8.2 7.2 5.1 2.5 0.8 6.9 7.4 6.9 6.8 6.6 7.0 6.8 5.3 4.8 9.9 10.9 9.9 8.4 5.7 7.7 7.6 6.6 7.1 4.7 2.4 2.6 4.0 3.0 8.4 10.1 10.4 7.1 8.3 8.2 10.8 9.0 5.7 4.9 7.8 6.4 4.4 9.6 8.1 12.7 15.1 12.0 13.8 9.5 9.2 8.8 9.3 8.8 12.8 12.2 8.7 9.4 8.8 6.3 11.6 10.8 11.5 7.2 7.0 6.8 6.2 6.6 9.5 11.7 14.6 15.1 11.4 13.3 14.5 11.8 11.7 11.9 13.5 13.9 15.1 16.9 18.4 17.2 20.2 14.6 14.7 17.5 16.4 16.9 16.1 9.2 11.7 15.2 18.3 17.0 14.7 16.6 16.5 16.2 14.2 14.5 13.9 16.5 17.2 14.4 13.2 15.9 14.4 16.6 18.8 20.6 18.9 18.2 22.9 20.1 21.0 21.7 19.6 21.6 20.4 17.9 18.9 18.4 14.8 16.5 17.6 20.0 23.4 25.8 27.0 25.6 25.9 23.7 22.2 22.6 21.0 23.4 18.5 20.7 20.9 20.7 24.5 25.4 26.6 29.7 30.3 31.1 29.1 24.7 24.0 25.7 25.1 23.5 25.1 24.2 23.0
2022-07-17,2023-01-16,97854: 19.8 26.9 29.1 28.8 27.0 27.2 26.5 24.9 22.9 21.3 25.3 21.0 23.9 22.9 20.8 20.5 21.3 22.6 21.4 21.2 21.6 18.6 20.6 18.9 20.8 22.8 23.0 24.1 21.5 20.1 22.3 26.0 23.9 23.1 24.7 25.3 21.9 21.9 22.0 19.4 18.5 18.4 18.1 17.0 16.5 19.3 23.4 20.8 21.6 24.4 23.7 22.5 22.1 16.4 17.4 19.1 17.9 17.0 18.4 17.8 18.9 21.1 18.6 19.0 16.9 22.2 20.1 20.6 14.1 12.1 13.6 16.4 16.8 18.5 17.7 19.3 19.0 20.6 20.6 21.6 21.7 22.2 20.2 17.1 16.4 13.8 13.7 16.7 13.6 12.2 14.7 12.3 15.1 11.7 14.4 12.3 10.7 12.4 11.8 9.5 11.5 8.9 8.8 9.9 8.0 11.1 7.2 4.2 9.4 8.7 10.2 10.8 8.2 5.3 7.7 5.8 10.1 6.0 6.6 10.1 7.8 8.6 8.2 9.8 12.4 11.4 9.3 7.6 4.4 3.9 7.5 7.5 6.5 6.0 5.6 1.5 3.8 -0.1 -4.3 0.2 1.8 4.0 -0.3 0.3 3.4 0.0 2.7 4.2 7.6 11.8 8.9 11.6 14.4 12.8 11.4 10.3 12.6 7.4 6.1 7.0 5.0 7.4 3.7 0.7 2.1 6.4 6.5 2.0 -0.1 5.1 7.7 6.3 6.4 2.1 4.8 3.9 2.7 -0.5 0.9 0.8 -0.7 -1.6 -3.4 -2.9
2023-01-17,2023-07-20,92405: -1.9 0.3 3.0 3.1 1.8 0.6 2.7 6.2 8.3 5.2 2.0 5.3 7.1 7.0 5.9 9.4 9.1 8.0 5.1 5.3 3.2 6.6 6.2 7.0 8.6 4.7 1.1 2.8 4.5 2.8 4.4 7.3 2.6 5.7 7.9 6.7 5.7 5.2 5.6 5.4 5.8 5.4 7.0 8.7 10.2 9.9 9.3 9.8 8.1 7.7 5.9 6.5 6.9 5.7 1.6 5.0 4.3 5.8 2.4 4.4 5.0 8.1 9.2 6.1 9.1 8.2 10.7 9.3 10.9 10.4 11.9 10.8 12.6 12.3 9.0 12.7 12.0 6.5 7.5 8.5 8.5 8.5 14.8 14.6 20.1 17.8 16.7 13.5 15.3 14.1 11.3 11.1 11.9 14.1 17.5 14.0 10.8 9.4 9.3 11.4 11.2 10.0 11.2 10.4 12.5 13.5 15.5 15.6 15.9 13.2 17.6 16.3 17.6 15.5 16.0 14.3 15.5 16.4 19.2 19.5 22.8 22.9 18.9 19.4 19.3 14.7 18.6 18.3 16.4 19.5 19.2 20.1 22.6 25.0 26.5 26.8 23.1 22.9 22.1 23.4 19.7 19.5 20.3 20.9 19.4 20.0 17.6 19.4 19.8 22.2 21.1 20.7 23.7 25.9 24.7 22.2 21.3 21.9 24.5 24.4 23.8 19.3 18.4 20.3 19.2 22.8 24.8 23.4 24.7 24.6 25.9 25.4 22.5 20.8 23.7 24.0 19.6 23.1 17.5 19.4 20.2 17.6 21.6 24.1 26.7
2023-07-21,2024-01-17,83310: 31.2 26.6 24.7 22.0 24.7 23.9 22.9 25.6 25.9 27.2 26.5 26.5 24.4 20.6 19.0 20.5 23.3 23.1 24.2 26.4 24.0 26.4 25.9 25.6 23.3 22.6 23.2 26.5 23.7 23.6 24.0 23.3 24.1 24.4 19.5 23.4 18.5 16.0 19.5 19.9 21.6 23.1 24.8 24.4 23.8 22.0 22.7 19.7 19.4 16.6 18.8 16.9 15.2 17.7 17.5 18.9 16.6 17.6 17.8 15.9 16.4 13.1 13.0 18.3 19.8 18.4 18.5 16.9 16.1 15.7 14.7 14.2 13.4 13.5 15.6 17.1 14.5 13.7 13.4 12.1 9.9 11.8 11.1 14.5 14.7 16.7 12.8 11.7 9.2 8.4 10.1 7.3 6.9 11.3 8.2 14.3 13.1 13.9 11.8 10.7 14.3 13.1 12.4 14.1 12.8 13.1 10.2 13.4 13.6 15.1 6.3 6.2 9.2 9.8 6.6 6.2 6.4 8.5 7.2 8.4 10.6 10.9 12.2 11.6 12.9 13.5 9.4 10.4 11.4 10.0 7.3 8.7 10.7 7.4 9.0 9.6 8.4 7.5 6.9 6.4 7.2 5.5 4.0 4.8 8.3 7.9 5.9 7.7 4.4 7.0 6.6 4.4 2.8 5.6 0.1 0.9 1.9 3.7 2.7 5.6 6.0 6.1 7.0 4.4 4.7 2.2 -3.9 -1.4 -1.2 0.3 2.0 5.3 0.0 -1.8 -0.9 2.0 -0.0 -1.9 0.1 0.4 3.8
2024-01-18,2024-07-19,94324: 4.7 2.6 5.4 3.1 5.7 6.7 2.8 -0.7 0.8 3.4 0.1 -3.4 1.1 2.6 5.0 3.0 3.4 7.6 8.1 10.5 10.7 4.2 2.5 4.2 -1.3 1.9 3.0 6.2 4.0 6.6 4.1 3.2 1.8 2.5 5.0 2.8 3.0 1.0 -1.0 2.1 5.0 2.8 -0.6 1.5 3.3 5.1 0.6 3.7 0.3 2.2 2.1 6.9 6.2 8.0 10.2 7.1 7.0 5.7 5.3 7.3 7.1 9.5 14.6 14.7 12.8 10.1 9.4 10.6 11.5 13.2 13.2 16.1 13.2 13.6 11.5 8.8 7.5 7.2 9.2 11.5 10.9 11.7 9.4 9.6 11.7 12.1 9.9 10.5 9.0 10.3 8.6 10.0 8.5 11.8 12.5 11.8 8.7 12.5 14.3 16.0 14.9 16.0 14.8 18.0 20.1 22.8 20.3 19.5 16.7 19.2 15.9 13.8 17.6 17.0 14.2 13.5 14.2 17.1 13.1 17.2 14.6 11.6 11.2 14.7 16.1 14.6 15.0 17.2 17.4 19.4 21.2 17.7 17.7 19.5 21.9 20.1 17.7 17.9 21.0 19.4 17.4 21.1 18.3 17.0 19.9 23.1 24.6 25.5 25.9 26.1 23.0 21.9 21.5 24.1 22.9 21.2 21.4 23.1 24.5 25.2 25.6 26.4 24.5 22.4 23.4 18.0 18.6 18.4 19.6 22.6 22.1 23.2 23.9 22.8 28.3 29.9 27.3 26.9 26.3 24.3 26.3 26.0 26.3 25.3
2024-07-20,2025-01-13,88486: 23.2 20.5 20.1 23.3 22.8 22.4 24.2 24.8 23.5 25.6 25.2 28.3 26.7 27.9 28.9 27.9 29.5 26.3 23.8 21.4 19.6 22.4 21.8 23.0 23.7 24.0 23.1 21.0 22.0 23.3 24.1 24.6 20.3 20.5 21.6 24.3 24.8 26.4 26.6 22.9 20.2 19.5 16.9 16.6 15.5 18.6 22.6 24.7 24.5 22.7 21.7 19.0 22.0 22.0 19.2 20.4 20.1 22.2 21.1 23.3 20.2 17.7 15.9 16.3 16.7 17.0 18.2 15.9 17.4 18.1 17.4 16.1 14.5 16.7 17.5 15.5 14.5 12.1 13.6 9.8 6.2 5.1 11.0 12.5 15.7 12.4 9.7 11.8 14.3 12.1 11.9 16.9 13.5 14.7 16.0 13.8 15.6 14.7 16.3 14.5 14.2 16.8 16.6 14.5 9.4 10.1 10.1 9.4 8.9 6.6 7.2 9.8 9.7 8.3 12.2 7.3 7.8 8.5 6.6 4.9 4.9 5.0 4.9 4.9 4.1 6.2 8.2 7.7 3.9 5.5 6.8 8.4 7.3 8.5 5.6 3.5 4.2 3.7 4.2 3.5 2.3 3.6 1.7 -0.2 5.6 4.2 6.6 3.4 0.8 1.8 1.0 3.4 4.5 2.1 2.9 3.3 -0.1 -1.6 -1.9 0.4 1.3 0.2 2.4 1.4 4.8 6.5 4.3 1.9 3.2 1.3 0.9 2.4 0.7 2.3 0.5 3.1 1.8 1.0
2025-01-14,2025-07-17,91633: 1.6 1.5 -1.7 1.9 0.5 -0.1 -1.8 0.0 -1.9 -1.5 -0.9 0.4 0.0 0.5 4.1 4.3 1.7 -3.0 2.3 4.9 2.4 4.3 4.9 5.2 5.9 10.0 7.1 5.8 -0.8 3.9 5.8 8.2 5.2 3.1 1.7 0.7 4.6 5.2 3.4 2.8 2.0 2.5 4.4 5.7 6.2 8.2 10.2 5.4 3.7 7.6 9.5 10.1 9.7 4.6 6.2 9.9 12.2 10.7 10.4 8.0 9.0 10.0 6.0 4.7 4.7 7.3 6.8 8.6 9.7 12.4 11.9 8.7 8.9 11.9 9.0 11.0 12.0 9.1 8.1 9.3 9.2 10.5 7.3 10.3 9.8 6.5 8.4 7.9 9.1 7.1 9.7 11.5 10.6 14.0 13.9 14.4 14.7 11.4 16.4 17.6 16.2 15.5 12.0 14.0 15.6 15.4 19.2 18.1 14.4 17.9 16.6 20.6 20.1 21.3 16.5 17.1 16.5 11.5 11.9 16.0 16.1 16.5 18.6 19.2 19.2 21.6 19.9 18.3 18.0 12.6 13.7 17.2 19.4 19.4 19.3 19.7 14.9 12.3 16.2 20.1 18.1 18.8 19.0 19.5 17.6 19.1 17.6 15.7 20.2 22.9 21.7 20.3 21.4 22.0 20.0 23.9 25.6 25.2 27.5 29.1 26.7 23.4 17.3 20.9 20.7 23.1 27.1 24.5 23.0 19.9 24.4 24.3 20.7 22.7 21.2 23.9 21.5 23.2 19.6 17.3 18.0 22.4 25.9 26.8 23.7
2025-07-18,2025-08-16,9745: 23.8 28.3 25.0 24.0 21.6 25.0 25.4 26.5 26.3 27.3 25.2 26.7 28.1 25.9 27.1 21.3 21.5 21.6 21.6 19.5 23.3 24.1 19.5 19.5 20.3 25.4 20.8 20.4 21.4 17.9
2025-08-17,2026-02-17,84436: 12.6 13.8 12.3 15.5 15.1 19.1 23.4 21.5 15.8 18.8 18.4 24.2 22.8 20.9 19.5 19.2 18.4 17.9 19.5 18.5 18.7 18.0 20.0 15.8 13.9 12.8 11.7 14.8 18.0 16.3 16.1 19.1 18.4 18.3 19.5 23.2 22.4 24.4 24.0 22.8 23.2 20.5 20.4 16.4 19.3 15.6 16.0 15.4 15.3 12.0 11.9 11.5 15.0 12.9 12.5 13.4 11.5 10.4 13.0 12.0 10.4 9.0 10.6 14.4 14.3 13.9 12.5 14.4 12.6 12.2 12.3 16.0 13.8 12.6 12.6 11.3 9.1 9.7 11.0 6.0 9.6 11.2 10.5 12.1 10.5 10.0 10.2 10.4 13.2 13.7 12.2 13.4 11.6 10.3 8.2 9.6 11.2 10.4 8.3 9.3 10.5 12.8 14.9 16.6 13.6 8.0 7.3 3.2 6.2 6.7 4.8 5.6 8.3 7.2 6.8 6.3 7.3 9.5 6.5 4.1 8.0 7.4 11.5 9.1 5.4 3.5 1.4 4.1 6.5 12.2 13.4 10.0 11.6 11.1 6.3 7.5 10.3 5.8 8.3 6.8 5.3 6.0 10.5 9.0 9.8 9.6 7.9 7.2 4.2 5.2 5.3 7.1 5.2 8.6 3.4 5.5 3.2 5.8 5.1 3.2 6.9 9.9 12.3 13.6 17.4 14.4 8.7 7.8 9.0 6.9 4.1 5.3 3.2 4.9 7.3 10.3 9.0 10.2 7.1 6.0 6.7 5.0 7.0 6.0 9.3
2026-02-18,2026-08-14,69642: 6.4 7.8 10.7 6.4 8.1 7.8 8.6 8.5 11.0 9.5 12.1 10.9 13.3 15.5 11.0 11.0 10.5 8.8 8.1 6.0 4.6 7.5 9.2 8.2 8.3 6.5 9.0 10.1 10.1 9.0 11.2 13.9 10.5 11.1 11.4 14.3 14.6 11.4 7.4 9.0 10.8 10.5 9.9 7.1 8.6 10.5 12.0 9.7 10.5 8.8 5.7 7.9 11.1 9.4 6.3 7.4 8.0 7.7 7.7 9.5 9.0 11.4 12.9 16.9 20.1 17.7 18.1 17.9 11.8 12.1 15.3 13.6 14.1 11.0 14.8 13.0 11.8 14.9 18.0 19.6 16.9 18.9 19.8 22.1 17.1 17.8 17.7 14.6 18.3 14.0 14.1 15.8 17.4 13.8 16.0 17.7 19.9 15.9 14.0 13.2 19.4 18.6 19.2 22.8 19.8 18.1 21.0 22.9 22.5 23.3 22.9 25.5 27.1 24.1 20.4 20.4 20.8 23.1 21.7 22.2 21.7 19.4 23.7 21.3 24.1 27.0 27.1 24.6 27.4 24.3 25.3 27.0 27.1 23.1 23.2 24.6 25.1 28.4 28.7 26.6 22.7 22.1 23.9 24.2 27.3 21.7 25.5 23.5 22.0 20.5 16.2 20.2 23.8 22.0 19.9 21.0 24.2 20.4 22.2 18.9 22.2 22.2 19.8 19.9 22.9 18.7 23.7 27.0 27.6 24.6 22.7 26.4 28.2 24.7 25.4 23.9 21.6 24.1
