2025-10-01,2025-10-30
2023-10-01,2023-11-03,23078: 13.4 11.8 8.9 15.0 12.9 8.6 12.3 13.2 12.5 10.0 8.0 8.1 12.6 17.0 11.6 5.7 7.3 3.5 5.4 7.6 10.0 12.6 11.4 12.9 11.1 12.1 9.2 9.1 6.8 6.3 5.2 8.9 6.2 6.7
2023-11-04,2023-11-29,23881: 8.1 8.8 9.5 7.1 6.9 4.5 3.7 8.6 5.8 4.1 4.0 3.5 4.3 5.1 6.8 11.2 7.3 6.0 3.4 7.4 3.7 7.9 5.3 2.5 2.8 1.0
2023-11-30,2024-01-01,35302: -2.3 -1.6 -0.1 1.3 0.5 3.8 2.9 1.2 3.9 5.7 4.1 4.6 1.9 4.9 4.2 4.1 1.7 -1.4 -2.6 -3.0 -3.6 -1.5 0.4 -3.3 -3.1 -1.2 -0.6 0.9 0.8 2.6 0.5 0.8 -0.9
2024-01-02,2024-01-29,28291: 3.7 2.6 3.5 2.6 7.6 3.9 0.4 -0.4 3.4 1.6 1.4 0.5 2.5 2.6 0.5 0.5 4.2 8.9 5.7 -1.1 2.0 2.1 4.0 8.6 7.6 3.2 3.5 -0.9
2024-01-30,2024-03-02,35340: -2.6 -3.9 -4.9 -2.2 2.2 2.6 3.4 -0.2 -2.8 0.2 1.7 2.9 3.4 3.3 7.3 8.0 5.9 6.1 4.0 3.1 -1.0 -1.5 -1.5 -1.0 2.2 1.1 3.8 -0.2 1.5 -0.9 1.9 2.9 5.5
2024-03-03,2024-04-02,29118: 3.0 2.0 4.7 3.8 3.7 4.0 2.6 1.9 2.6 4.7 7.4 3.8 3.3 3.6 2.8 4.6 6.9 8.0 2.9 2.7 5.4 3.6 5.0 3.1 5.0 6.1 7.5 8.7 6.9 6.9 6.2
2024-04-03,2024-05-02,20282: 6.4 8.1 8.9 14.3 13.5 8.9 6.3 7.6 8.6 7.2 6.4 8.9 10.7 10.7 11.6 12.3 7.8 6.3 10.5 12.2 7.2 6.6 7.2 10.2 10.0 10.7 12.3 12.0 14.2 14.6
2024-05-03,2024-06-02,13925: 14.1 15.9 11.9 14.1 17.8 15.8 14.8 11.7 13.8 16.5 19.8 13.3 16.3 17.2 14.3 16.0 13.6 14.0 13.0 14.6 17.2 21.0 20.5 22.7 19.6 18.0 19.9 18.7 18.9 17.5 20.4
2024-06-03,2024-06-30,12233: 20.3 20.5 15.4 18.1 16.4 16.3 18.2 18.9 20.4 17.5 21.2 23.8 24.5 25.5 25.3 22.8 23.3 22.9 21.9 22.9 25.7 19.7 17.5 18.4 20.1 17.1 15.6 18.4
2024-07-01,2024-07-29,11835: 17.7 19.6 22.3 19.2 20.0 20.3 20.5 18.5 15.0 17.6 21.7 23.7 21.7 23.8 22.3 20.7 21.5 22.3 23.2 21.1 20.0 16.3 16.8 17.3 19.1 22.3 21.2 17.3 19.7
2024-07-30,2024-09-01,14821: 15.0 15.0 18.2 18.8 18.5 21.7 25.5 25.3 23.9 26.6 23.7 20.4 18.8 19.9 17.3 19.1 23.5 22.6 22.9 24.1 24.0 17.7 18.6 18.7 17.7 15.4 15.4 15.7 18.3 18.2 17.0 16.8 19.3 20.3
2024-09-02,2024-09-28,12104: 21.3 24.6 20.1 18.3 16.8 15.6 19.1 21.8 19.4 17.0 19.4 18.0 14.3 16.4 15.9 19.2 16.3 14.8 13.2 9.9 11.1 12.8 15.1 14.1 16.8 17.7 19.6
2024-09-29,2024-11-01,19536: 18.0 14.6 12.7 11.9 13.2 8.4 12.1 11.5 8.0 7.1 8.7 8.3 7.7 10.4 8.5 12.0 11.6 12.8 13.1 15.3 15.9 19.4 19.6 19.7 16.1 17.4 14.3 16.5 16.4 14.4 17.0 18.9 14.0 8.4
2024-11-02,2024-12-01,25031: 6.5 5.1 6.4 9.1 3.8 3.8 3.9 3.3 2.3 5.5 8.4 7.1 6.3 6.0 7.6 6.7 6.3 7.4 7.6 8.1 5.8 8.9 8.8 5.5 8.0 3.6 4.8 6.4 4.7 4.9
2024-12-02,2025-01-01,30375: 8.9 9.1 3.0 5.9 5.6 6.7 5.7 3.3 0.0 0.3 0.3 -1.8 2.3 -0.7 1.4 1.8 -0.1 3.1 5.2 2.6 4.6 1.8 4.8 2.9 2.0 3.7 2.0 -4.9 -5.5 -5.8 -6.3
2025-01-02,2025-01-28,32737: -7.6 -2.3 -2.6 -6.6 -4.9 -4.6 -9.2 -6.9 -6.8 -5.2 -4.6 -6.2 -4.6 -8.0 -8.1 -7.0 -1.9 2.3 1.4 2.1 1.6 3.1 2.4 3.8 2.6 5.7 4.8
2025-01-29,2025-03-02,29747: 6.9 5.0 5.3 7.5 7.4 10.5 8.1 6.8 3.1 2.0 0.2 -1.0 0.3 2.1 4.4 3.6 4.2 2.9 2.3 4.5 4.9 6.0 8.0 7.0 6.6 4.4 2.7 2.0 5.0 4.7 6.3 8.7 8.7
2025-03-03,2025-04-01,23776: 5.5 4.5 4.1 3.2 7.0 9.1 7.7 4.7 7.6 5.2 6.6 4.6 5.1 2.6 1.4 2.6 6.7 6.7 9.9 11.6 6.6 2.6 6.8 8.5 7.5 7.4 8.4 7.8 3.4 2.3
2025-04-02,2025-04-30,19837: 7.3 12.0 9.8 9.8 10.5 5.5 4.9 7.0 7.0 8.5 9.9 13.2 13.8 13.5 10.5 15.2 14.7 13.5 13.1 12.2 12.2 8.8 7.1 8.8 9.2 5.7 4.8 8.4 9.4
2025-05-01,2025-06-02,15070: 10.9 13.3 9.9 12.2 14.4 14.1 13.6 16.6 14.2 15.9 15.5 18.0 18.4 18.5 18.0 17.5 19.5 18.6 21.2 17.0 16.5 18.0 19.8 22.4 18.4 15.0 17.8 18.1 19.9 17.4 16.0 15.9 19.4
2025-06-03,2025-06-29,11001: 21.8 21.0 19.1 18.8 22.2 19.7 18.1 19.0 17.9 18.3 17.8 22.3 22.3 23.7 21.7 22.6 21.6 24.2 23.0 25.1 23.9 21.5 18.1 20.2 16.5 13.3 17.7
2025-06-30,2025-07-31,13612: 17.9 16.1 18.2 18.5 18.9 22.5 22.8 22.1 22.2 22.7 23.5 23.3 22.0 22.0 18.5 15.6 14.6 16.3 19.3 20.9 21.3 21.6 19.0 15.6 17.6 13.9 12.6 16.3 17.4 20.1 19.5 21.5
2025-08-01,2025-08-29,11786: 20.7 20.5 18.8 18.5 19.9 19.6 19.0 20.8 18.4 20.3 25.1 21.4 20.8 22.5 20.2 22.8 24.8 20.5 19.7 21.2 18.2 18.0 18.2 25.2 22.4 21.3 19.0 17.4 18.9
2025-08-30,2025-09-30,15362: 19.4 17.8 21.6 18.3 17.7 16.9 18.7 18.3 15.3 17.0 17.1 15.6 19.2 19.0 15.5 14.0 15.2 13.4 14.8 14.9 13.0 14.4 14.1 13.7 13.7 16.5 16.7 17.1 14.9 14.8 17.4 12.8
2025-10-01,2025-10-30,19085: 11.7 13.6 11.9 11.1 11.1 11.6 11.9 13.6 14.0 14.2 14.1 8.2 6.3 5.1 10.2 10.1 10.0 8.8 11.9 12.7 9.3 6.2 7.8 7.0 9.2 7.1 5.2 7.7 10.2 8.4
2025-10-31,2025-11-27,17998: 7.2 3.0 4.9 6.2 9.3 5.8 10.1 10.5 12.1 14.6 14.4 14.6 12.1 13.4 11.7 7.0 10.1 11.8 11.7 7.3 6.9 4.9 6.3 6.5 6.3 9.5 7.6 5.3
2025-11-28,2025-12-28,27443: -1.6 0.0 0.1 5.2 0.9 -3.4 -1.3 2.8 8.1 5.3 2.1 2.5 1.0 0.9 3.6 5.5 7.6 9.5 9.5 7.6 8.8 7.5 6.1 4.9 3.0 4.0 1.9 -0.7 1.5 2.2 2.8
2025-12-29,2026-01-31,30402: 2.4 6.5 2.7 -0.4 0.9 -0.5 1.4 -0.5 1.4 2.9 7.0 5.7 4.1 4.6 5.3 -0.6 -4.0 0.8 0.9 3.8 3.3 5.2 5.8 4.2 6.4 0.7 -0.5 1.9 3.7 4.1 5.9 8.0 7.6 7.1
2026-02-01,2026-02-27,22438: 4.9 4.5 4.3 -0.9 2.8 4.5 4.7 3.8 4.1 1.1 -2.2 -0.7 -2.6 1.2 -1.1 3.8 3.8 5.7 8.9 7.3 5.8 6.2 8.8 8.3 6.5 2.8 4.6
2026-02-28,2026-04-01,24837: 4.8 3.7 4.3 2.1 0.8 3.1 5.4 5.3 0.3 -2.3 -0.8 -1.3 -2.0 3.8 2.6 0.7 -0.5 4.7 7.6 7.2 5.2 8.5 5.9 9.3 9.9 7.9 12.5 13.3 13.3 11.7 12.4 12.3 12.6
2026-04-02,2026-04-29,15993: 13.2 15.9 15.4 8.3 8.3 8.4 11.3 10.0 12.4 8.8 9.3 9.7 11.3 11.3 7.6 6.5 6.7 9.6 12.3 10.9 11.0 11.8 5.3 8.2 12.5 11.4 12.0 14.9
2026-04-30,2026-06-01,15287: 11.7 9.1 11.7 12.7 15.2 16.7 12.8 13.2 12.9 15.3 15.8 11.5 13.3 12.5 13.3 12.2 10.2 8.8 10.6 15.8 15.1 16.3 15.8 17.0 18.0 17.0 15.2 15.0 22.5 25.4 22.6 22.8 19.3
2026-06-02,2026-06-28,10651: 20.8 19.1 18.2 15.0 17.7 19.1 23.6 22.4 22.4 21.2 24.0 20.8 20.2 18.9 20.7 19.6 22.1 23.0 21.7 18.7 14.6 18.8 18.7 20.7 20.2 21.4 20.2
2026-06-29,2026-08-02,14644: 21.7 20.3 23.1 22.7 23.7 22.3 24.2 25.7 24.2 22.4 24.0 22.8 18.5 17.9 15.9 17.3 16.7 16.3 18.3 19.8 17.2 16.8 19.2 17.5 19.7 16.5 16.6 19.3 22.0 24.9 24.8 21.6 22.6 21.8 20.5
2026-08-03,2026-08-29,10967: 23.2 21.6 25.3 24.1 25.4 26.6 25.6 23.6 24.9 23.9 21.9 19.7 18.2 20.3 19.1 19.5 20.1 16.7 16.2 13.3 16.5 14.7 12.3 13.5 11.4 12.3 8.9
2026-08-30,2026-09-30,13778: 8.4 11.9 16.5 15.6 20.5 23.0 22.1 19.9 22.5 21.7 17.2 18.8 18.1 20.7 23.4 18.4 16.0 14.5 12.6 16.4 14.0 17.7 17.2 19.6 19.4 19.6 20.1 20.2 15.4 14.2 17.1 13.8
2026-10-01,2026-10-31,17950: 15.8 15.9 18.1 18.7 16.4 15.5 16.3 17.1 15.4 14.5 17.0 15.4 12.1 10.0 7.8 10.9 10.0 9.3 10.4 8.7 9.3 9.9 10.2 6.7 9.7 6.7 3.3 3.0 5.5 2.5 4.4
