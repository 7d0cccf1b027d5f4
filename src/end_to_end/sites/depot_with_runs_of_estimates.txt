2025-10-01,2025-10-30
2023-10-03,2023-11-02,12910: 14.6 18.8 18.9 17.9 15.8 16.7 12.5 13.0 9.7 7.2 5.8 5.7 10.5 10.4 9.8 11.5 10.4 10.8 9.5 8.7 8.8 13.6 12.2 13.9 12.5 10.9 12.0 12.4 12.7 12.7 10.6
2023-11-03,2023-11-29,22612: 7.2 10.7 12.0 10.0 10.7 11.3 13.8 17.8 15.8 13.0 11.8 9.7 7.6 7.5 7.5 9.9 10.3 10.4 5.9 7.1 4.2 2.8 3.2 4.3 7.6 7.7 4.6
2023-11-30,2024-01-01,26374: 7.0 4.1 -1.9 -1.4 1.6 4.3 6.0 4.4 5.3 6.4 5.5 4.1 1.7 3.1 5.0 7.8 7.6 7.0 4.3 4.9 1.2 4.2 2.3 3.2 3.3 4.4 7.4 6.3 5.6 4.9 2.9 1.3 0.4
2024-01-02,2024-02-02,59114: 0.0 0.3 -0.2 -1.0 -2.9 -4.7 -5.8 -3.0 -1.4 -1.4 1.5 3.7 3.8 0.1 -1.5 -2.1 -0.1 2.3 0.5 3.0 0.8 0.4 -0.8 0.2 -3.4 -1.3 0.6 -0.3 -0.0 3.2 1.1 4.5
2024-02-03,2024-03-02,36735: 7.1 1.9 0.5 -0.9 -0.8 -1.1 -1.1 -2.5 2.1 3.8 2.2 1.9 2.2 -0.3 -2.0 -2.7 -5.0 -5.2 -2.0 -1.5 -1.4 3.3 3.8 2.9 0.2 -0.6 1.5 3.5 0.4
2024-03-03,2024-04-02,28282: 1.9 2.2 4.8 2.7 3.8 0.6 2.3 3.8 3.5 1.8 6.5 3.1 3.8 4.5 6.8 7.1 7.3 6.4 9.1 3.1 1.9 4.9 11.5 8.9 9.1 7.7 13.2 12.1 10.8 10.2 13.4
2024-04-03,2024-05-01,12031: 10.7 7.4 9.0 11.9 11.8 12.9 11.4 9.7 4.9 7.3 7.9 8.4 12.5 10.0 11.6 12.7 10.0 7.2 7.9 8.3 11.9 15.6 16.1 15.5 14.6 16.0 13.3 15.4 17.4
2024-05-02,2024-06-02,4337: 14.3 12.5 11.5 10.4 7.5 11.4 13.3 15.7 15.2 16.3 15.8 17.7 16.4 16.9 16.8 16.0 15.9 17.3 15.3 14.6 16.4 16.5 19.4 21.1 21.7 19.7 21.3 17.4 16.2 20.7 19.6 20.2
2024-06-03,2024-07-01,1704: 18.7 19.8 15.6 17.3 18.5 18.0 18.3 16.9 20.5 20.9 21.5 17.3 16.4 18.3 18.7 19.6 18.3 19.2 21.6 23.5 24.1 21.7 26.1 25.2 20.4 20.6 21.5 22.8 30.2
2024-07-02,2024-08-02,3339: 26.7 28.0 28.5 26.5 24.4 19.7 19.5 20.7 23.2 22.4 25.1 27.8 25.7 23.6 22.1 19.7 20.7 21.2 20.3 18.4 17.7 15.8 16.1 15.2 18.1 17.0 14.0 19.9 13.4 12.6 11.7 9.4
2024-08-03,2024-08-30,3088: 11.8 10.9 12.9 16.9 13.5 14.8 15.4 16.1 15.9 18.4 18.2 16.3 18.1 16.1 17.8 17.9 19.6 20.9 20.5 17.7 20.6 17.1 19.2 17.3 16.2 18.4 17.8 17.8
2024-08-31,2024-10-02,3706: 20.0 18.7 17.9 14.5 17.1 16.0 21.0 14.7 18.3 21.2 15.0 14.2 13.9 14.9 15.0 18.0 15.0 14.3 17.4 15.5 17.7 16.6 20.2 18.9 15.5 14.2 15.1 16.3 15.0 14.4 12.2 14.9 13.6
2024-10-03,2024-10-30,12878: 17.0 18.8 18.7 17.6 14.2 16.0 15.4 13.4 13.2 12.8 11.9 10.8 10.2 8.9 12.5 11.1 9.7 10.7 6.8 8.3 9.2 8.4 5.8 9.7 8.3 11.9 10.3 8.5
2024-10-31,2024-11-30,29379: 7.1 8.6 8.3 2.6 5.3 5.8 11.0 4.3 7.2 7.7 6.4 7.5 5.3 8.0 12.0 8.9 9.6 8.9 10.5 9.4 4.1 2.5 3.7 7.9 9.2 5.8 2.7 3.2 -1.8 -0.3 3.8
2024-12-01,2024-12-29,20010: 4.7 4.9 6.6 6.6 8.6 11.6 9.6 5.4 2.4 3.8 4.8 2.7 2.6 4.6 6.4 7.5 5.1 5.4 5.1 2.8 0.5 3.1 2.8 2.6 0.4 -2.3 1.8 -0.4 -0.8
2024-12-30,2025-01-28,38799: 0.0 1.6 -0.9 0.5 0.3 -1.1 1.1 1.3 -1.6 4.0 1.8 5.9 2.6 1.5 0.6 0.2 -1.4 -1.1 -1.3 0.2 1.6 2.5 0.4 0.5 1.6 3.4 0.4 -3.1 -3.6 -3.5
2025-01-29,2025-03-03,61426: -3.2 -6.2 -1.4 -2.1 -2.1 -2.0 0.4 -1.4 -2.8 -3.5 -2.3 4.5 4.1 5.4 3.0 -1.0 3.9 4.6 4.7 4.9 4.9 3.2 2.3 1.0 -3.2 -0.4 2.8 5.5 9.8 6.5 7.9 4.7 6.9 9.2
2025-03-04,2025-04-01,23748: 8.8 5.4 3.6 4.2 8.9 11.7 8.7 10.5 5.6 7.2 8.9 9.3 10.9 8.7 5.4 7.4 8.8 8.3 7.8 7.5 3.6 7.4 6.8 4.7 5.5 4.1 7.6 5.3 6.5
2025-04-02,2025-05-03,9698: 6.9 10.1 12.9 14.7 15.9 11.6 14.9 15.1 13.3 13.5 11.0 10.6 14.9 17.0 11.6 10.5 12.2 10.9 8.4 10.4 11.6 12.6 14.1 15.1 11.6 12.5 11.7 15.0 14.4 12.6 10.3 11.5
2025-05-04,2025-06-02,2525: 12.5 14.5 16.5 17.0 15.3 13.7 15.8 19.8 18.2 20.7 18.7 22.5 23.1 22.9 19.9 18.1 18.4 19.6 18.8 17.0 15.6 17.0 16.4 15.4 15.4 12.9 15.7 14.9 17.1 15.4
2025-06-03,2025-06-30,1821: 17.4 17.2 17.0 18.8 19.6 21.2 22.8 21.5 17.2 18.0 19.1 16.9 18.7 22.3 22.0 21.0 17.7 15.0 14.2 18.7 18.4 17.5 18.1 19.6 22.4 19.1 20.1 15.8
2025-07-01,2025-07-31,2406: 17.6 16.9 15.3 13.5 14.6 14.3 17.3 18.3 21.6 21.0 21.6 23.3 23.3 22.5 22.3 24.1 24.1 23.7 25.8 22.9 21.8 22.6 24.9 23.0 21.8 20.4 23.0 23.7 21.8 20.1 20.1
2025-08-01,2025-08-29,2546: 22.4 22.7 20.7 20.4 18.6 17.0 17.8 14.1 16.5 17.7 20.3 19.9 19.9 17.5 18.3 20.7 19.2 17.0 17.8 19.7 20.4 20.6 19.0 20.2 18.8 15.7 13.9 11.0 11.6
2025-08-30,2025-09-30,3633: 17.0 18.2 22.3 20.6 21.8 21.6 20.4 21.9 18.8 19.1 15.1 16.1 13.7 11.5 13.8 14.5 15.4 13.0 11.6 13.9 16.4 17.0 20.9 19.4 18.1 14.8 14.3 16.4 16.4 14.9 20.4 17.0
2025-10-01,2025-10-30,13055: 14.3 13.5 13.2 8.4 11.5 12.7 11.7 13.8 10.5 11.3 11.8 12.1 9.8 10.3 7.9 5.8 8.3 8.1 11.9 17.5 16.4 15.7 16.2 13.0 12.7 6.0 7.2 9.0 9.3 11.4
2025-10-31,2025-11-27,15102: 10.0 12.3 9.7 12.3 11.7 8.8 8.8 11.3 9.6 11.4 14.2 13.5 8.4 4.8 4.5 6.4 7.1 5.9 7.0 6.1 7.9 8.9 7.6 5.7 9.2 8.2 11.9 8.5
2025-11-28,2025-12-30,25312: 6.9 7.6 9.8 8.8 10.6 10.1 7.0 8.5 8.9 8.3 12.5 10.6 6.9 9.8 6.3 8.4 10.4 12.3 8.7 7.7 5.3 7.9 6.1 1.6 2.0 2.6 5.0 2.9 5.1 -1.2 -0.8 -3.1 -2.2
2025-12-31,2026-01-30,43307: 0.7 3.7 1.2 -0.4 2.5 -0.2 2.2 3.2 3.8 2.4 7.8 4.5 6.9 3.6 4.9 1.9 1.8 -0.1 1.5 1.2 -0.7 -2.1 -1.0 -0.2 -1.2 3.2 0.9 3.8 5.6 3.2 1.1
2026-01-31,2026-03-03,35081: 0.5 1.3 1.9 0.4 3.0 -1.8 2.5 3.0 2.6 5.4 7.5 7.0 1.2 0.4 3.6 4.3 5.7 6.6 7.6 7.2 8.0 6.9 4.8 1.6 9.0 4.7 5.0 1.3 0.3 1.5 3.5 2.6
2026-03-04,2026-03-29,12234: 7.6 8.6 7.1 5.5 3.2 5.0 4.4 5.8 5.0 7.8 4.1 4.2 4.7 6.5 8.3 7.5 9.2 6.4 6.8 5.9 7.0 8.0 5.2 4.2 6.2 10.4
2026-03-30,2026-04-30,12820: 8.2 5.5 6.4 10.2 14.5 15.1 12.7 15.8 13.2 12.0 9.5 7.4 11.2 9.8 7.9 8.1 7.2 9.0 13.4 13.1 13.3 11.1 11.2 14.1 12.6 14.3 13.1 10.7 11.4 12.1 8.5 9.7
2026-05-01,2026-06-01,6298: 7.1 8.5 10.2 14.0 12.4 14.0 10.6 13.5 12.6 14.6 14.6 15.4 17.3 16.7 15.9 15.6 12.9 13.9 16.0 16.2 14.0 13.4 13.7 13.7 10.4 15.6 13.7 16.0 17.3 16.7 17.3 15.6
2026-06-02,2026-06-30,2649: 12.9 15.9 15.4 17.9 17.2 20.1 19.8 18.1 16.5 18.7 16.7 15.0 15.0 12.5 12.8 13.9 13.1 13.9 15.0 20.5 16.4 20.5 21.0 21.5 22.5 20.3 23.5 24.1 21.9
2026-07-01,2026-08-02,1625: 24.5 18.7 21.5 21.6 26.3 29.5 25.4 22.4 22.7 23.2 24.3 21.3 23.6 26.8 28.0 24.1 22.4 18.5 18.9 16.9 19.6 17.0 17.5 16.5 19.5 23.5 23.0 21.6 22.1 23.3 23.1 20.5 19.6
2026-08-03,2026-08-29,1609: 15.2 18.1 18.9 17.0 19.8 22.5 23.0 24.5 24.7 22.2 22.9 21.5 21.8 18.2 19.7 17.2 16.6 12.8 17.2 20.6 21.0 20.7 20.0 19.6 19.5 18.2 16.0
2026-08-30,2026-10-01,2935: 15.2 17.6 19.4 16.3 20.1 23.1 21.9 21.6 18.8 20.8 22.7 21.9 19.1 14.6 17.7 15.7 16.2 14.9 19.6 15.9 13.8 15.6 13.1 11.8 12.7 15.2 16.5 13.9 15.0 17.0 15.6 20.4 19.3
2026-10-02,2026-10-31,11810: 19.8 18.1 14.9 10.0 9.1 13.7 13.2 9.6 6.0 8.5 7.3 8.1 10.1 5.6 9.9 10.6 11.1 10.2 9.7 10.7 11.8 11.0 6.8 7.3 8.1 8.5 6.0 11.5 10.4 8.7
