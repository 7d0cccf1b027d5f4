2025-10-01,2025-10-30
2023-10-04,2023-10-30,13449: 11.3 13.0 13.8 12.2 10.9 14.1 12.7 13.4 16.0 11.4 15.4 16.4 13.4 10.5 7.9 10.8 5.0 8.6 9.4 8.1 7.4 7.3 7.4 9.9 7.8 10.5 12.2
2023-10-31,2023-12-02,20951: 12.4 12.2 12.1 13.2 9.0 12.5 11.3 12.1 10.8 12.2 8.9 7.5 9.3 7.5 7.9 8.1 7.5 3.8 6.0 0.9 6.0 6.0 11.8 12.3 8.0 8.9 6.1 7.5 3.1 1.0 1.6 1.7 0.2
2023-12-03,2024-01-01,26764: 3.1 -0.6 0.9 1.9 2.7 4.9 6.4 4.3 5.2 -0.4 2.0 2.1 4.5 6.1 2.8 2.4 4.8 2.7 2.7 1.1 2.6 3.0 0.8 -2.1 -5.9 -1.8 -1.8 -2.4 -2.4 -3.4
2024-01-02,2024-01-29,25551: -0.3 -0.5 2.4 2.1 2.3 2.1 2.0 0.6 0.4 -1.5 3.3 0.9 2.3 2.5 4.9 2.7 -1.2 1.3 2.2 -0.5 -1.0 -0.2 -0.6 0.8 -1.2 -2.6 0.4 3.1
2024-01-30,2024-02-28,23417: 3.2 -2.0 0.1 -1.8 -3.3 1.0 4.2 6.1 6.3 9.0 4.3 5.5 2.9 1.3 -2.1 2.7 6.6 7.3 4.6 4.4 1.5 1.3 5.2 8.2 8.2 8.5 6.7 6.6 5.3 5.9
2024-02-29,2024-03-31,21854: 0.8 3.8 4.8 4.8 5.9 2.6 2.6 3.1 4.6 6.6 12.7 12.7 11.0 4.0 3.8 2.5 6.7 8.2 9.7 10.5 6.8 7.3 8.0 8.1 7.2 7.2 6.0 6.3 6.5 8.2 6.2 5.9
2024-04-01,2024-05-03,17208: 8.2 10.3 8.6 9.7 11.2 10.8 13.2 12.8 9.1 10.1 11.9 9.7 11.6 5.2 11.5 8.2 8.1 8.4 6.2 8.6 7.6 6.0 2.7 7.2 11.5 11.2 12.3 16.1 16.2 17.9 18.9 19.1 18.7
2024-05-04,2024-06-02,9401: 17.9 17.2 19.2 19.4 17.1 13.0 14.2 15.4 14.4 14.1 13.6 19.1 22.2 25.1 24.0 21.7 16.8 16.4 13.3 13.9 17.2 18.5 22.3 21.6 16.6 17.6 20.5 19.7 23.1 21.4
2024-06-03,2024-07-01,8862: 18.9 15.3 18.8 20.4 22.0 21.5 24.7 26.6 29.3 27.2 27.1 24.0 23.1 21.4 21.1 21.0 20.8 20.6 20.9 19.9 18.5 18.1 20.3 22.0 24.1 28.5 23.9 24.9 20.8
2024-07-02,2024-07-31,9324: 20.6 21.8 22.6 21.2 17.3 19.6 15.3 14.5 17.4 16.0 19.7 22.1 17.4 19.2 16.4 17.2 19.3 17.5 21.1 17.1 21.1 25.1 26.8 21.9 20.7 22.2 23.2 24.0 24.3 21.6
2024-08-01,2024-08-29,9235: 21.4 18.4 16.5 18.5 18.7 18.4 19.7 23.4 20.2 14.8 15.7 13.2 14.7 14.2 16.0 21.3 20.6 16.6 15.0 14.0 12.4 15.4 17.0 19.9 21.4 20.4 18.6 17.4 17.7
2024-08-30,2024-09-30,11897: 14.3 18.7 18.0 19.4 20.3 21.5 23.2 22.6 20.3 20.6 22.3 22.9 18.3 16.7 16.9 14.8 13.6 15.2 12.7 13.0 7.9 6.7 5.8 8.5 10.5 12.1 12.5 15.5 15.0 16.3 16.2 15.1
2024-10-01,2024-11-01,15243: 17.9 19.1 14.4 16.9 17.7 18.8 14.7 14.4 16.4 15.4 14.9 13.0 12.2 12.1 17.6 15.4 12.9 9.9 11.1 11.3 9.8 6.1 11.6 10.7 8.7 9.5 7.4 7.3 3.4 3.6 -0.9 3.7
2024-11-02,2024-11-29,19129: 4.3 3.8 2.3 8.4 8.2 5.2 5.8 6.4 7.1 8.4 8.0 7.0 8.0 10.7 10.5 7.7 2.7 4.3 8.0 6.4 5.4 6.7 4.7 5.2 6.3 7.1 5.5 3.0
2024-11-30,2024-12-31,26310: 2.8 2.3 0.1 2.4 0.5 -0.7 0.1 4.1 6.3 4.9 1.7 -1.3 -0.1 2.4 4.2 3.3 1.1 2.4 5.1 4.0 4.5 2.9 2.0 5.1 2.7 5.3 3.3 2.7 4.2 4.9 2.5 1.8
2025-01-01,2025-02-01,28636: 1.8 0.9 3.0 -1.1 -2.8 -2.4 -4.9 -3.6 0.3 -0.2 -4.4 -2.8 -1.3 1.9 2.5 2.9 1.4 2.0 -1.4 2.4 -1.6 2.3 4.4 4.1 4.0 1.1 2.7 3.8 3.8 3.6 4.0 3.6
2025-02-02,2025-03-03,25846: 1.9 3.8 2.1 -0.9 -2.1 -0.8 -1.1 -1.2 0.2 1.7 1.2 0.5 1.3 3.7 0.4 -0.2 -1.9 -2.1 1.1 6.2 5.0 2.2 0.2 2.9 5.4 7.0 7.7 5.3 3.2 3.5
2025-03-04,2025-03-30,19624: 2.5 2.5 1.0 3.9 2.9 1.9 1.8 0.7 0.7 5.7 8.5 9.2 10.6 8.1 5.3 4.4 7.1 7.3 7.1 9.3 6.6 3.7 5.1 3.2 1.3 5.9 6.1
2025-03-31,2025-04-30,15938: 8.4 7.5 7.9 7.2 7.1 5.8 9.4 7.3 6.2 8.7 6.4 11.4 10.3 9.9 13.9 9.5 14.0 11.4 9.8 12.2 15.8 14.3 13.9 13.4 12.8 13.2 13.2 11.3 9.5 5.5 8.3
2025-05-01,2025-06-02,10988: 10.1 11.7 12.8 14.1 20.0 16.5 16.9 14.7 16.3 16.0 12.5 13.1 15.2 16.4 13.6 12.8 13.7 17.1 16.4 19.3 16.8 16.5 16.2 20.1 17.0 17.9 18.1 16.5 13.9 17.4 23.9 24.4 24.2
2025-06-03,2025-07-03,9395: 22.6 17.9 19.4 19.2 18.8 17.5 20.4 19.1 22.0 22.2 21.5 19.3 19.3 20.0 22.1 18.7 17.3 16.0 15.7 12.9 16.9 21.0 17.2 21.2 19.8 21.1 24.2 22.7 23.9 22.5 22.3
2025-07-04,2025-07-31,8482: 22.4 18.5 20.8 19.7 18.5 18.8 17.3 16.9 19.9 19.9 21.5 24.3 22.7 20.5 18.1 15.9 17.4 19.3 19.8 17.8 18.2 20.5 20.8 18.8 24.9 24.0 22.5 20.4
2025-08-01,2025-09-02,10357: 18.8 25.8 25.8 23.3 22.7 20.9 20.1 19.5 17.8 16.2 20.3 20.1 21.5 20.1 19.0 18.1 24.3 25.5 25.7 24.2 22.1 22.6 23.8 19.5 17.2 19.6 19.7 18.7 16.2 13.3 12.6 12.6 14.2
2025-09-03,2025-09-30,8830: 14.2 16.6 17.2 16.0 19.1 21.3 19.0 18.7 18.4 17.3 15.5 17.3 15.4 15.4 18.1 16.1 14.5 17.6 14.8 16.8 14.9 13.9 14.8 14.0 16.2 14.6 13.4 13.5
2025-10-01,2025-10-30,14040: 13.4 13.0 12.2 16.7 17.6 17.1 18.9 16.5 11.5 14.8 14.1 13.7 12.6 16.8 15.4 12.9 9.1 9.9 7.1 8.5 10.3 13.5 12.8 8.5 3.0 5.1 7.7 4.4 9.5 9.8
2025-10-31,2025-11-27,17904: 9.7 8.4 9.2 7.0 7.4 7.0 6.6 9.8 8.8 11.3 11.5 11.4 8.9 7.0 9.1 8.2 7.1 9.1 7.2 5.6 7.3 6.9 2.9 1.6 2.7 5.3 1.2 2.3
2025-11-28,2025-12-31,24520: -0.2 5.9 8.1 7.5 7.1 6.1 5.8 6.9 6.7 7.9 6.8 9.3 3.6 4.1 5.2 5.6 8.2 6.3 3.8 4.1 3.2 5.5 5.3 2.5 -0.7 5.2 3.1 6.2 4.8 3.8 3.9 -0.7 -1.5 0.5
2026-01-01,2026-01-29,22213: 2.2 -4.5 -2.8 -3.9 3.8 2.1 8.1 6.6 5.5 4.9 4.0 4.8 8.2 6.7 4.9 5.1 4.2 2.4 1.3 3.7 1.9 5.5 6.2 9.0 5.0 5.0 2.1 6.7 5.8
2026-01-30,2026-02-27,21040: 5.3 5.0 2.8 -0.7 -0.4 2.9 3.4 2.7 2.4 6.4 5.6 6.7 4.1 3.7 4.2 4.7 8.5 6.8 6.1 6.6 3.2 3.2 5.6 4.5 7.4 9.7 9.3 9.3 8.8
2026-02-28,2026-03-31,18727: 5.4 7.5 6.1 3.6 4.9 3.3 3.9 3.2 4.8 6.2 8.6 13.0 11.1 12.9 15.4 13.2 11.2 6.6 7.3 7.2 7.3 6.2 6.9 7.0 6.2 9.3 5.0 6.7 11.4 12.4 16.7 14.9
2026-04-01,2026-05-01,14693: 12.6 12.2 12.0 11.9 12.5 9.0 8.8 9.1 15.8 11.9 9.9 11.5 8.5 12.0 8.7 6.5 11.3 11.0 10.7 9.3 12.9 11.5 8.4 10.1 7.3 10.3 10.1 14.7 11.7 12.7 11.5
