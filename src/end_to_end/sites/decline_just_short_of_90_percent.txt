2025-06-01,2025-06-30
2024-05-31,2024-07-03,11096: 19.0 14.0 16.7 15.9 13.8 15.7 18.8 20.7 19.5 20.5 21.9 23.7 25.6 23.0 20.6 22.5 20.8 18.2 22.7 22.8 23.4 18.6 21.3 19.1 21.6 22.1 23.0 20.0 22.8 23.7 19.3 21.1 22.9 24.2
2024-07-04,2024-07-29,7834: 27.2 24.6 24.9 22.4 25.6 23.1 26.2 29.0 31.3 33.1 29.0 28.2 25.5 24.0 22.9 18.7 22.7 23.9 20.4 20.5 17.1 17.4 21.5 21.0 21.5 24.8
2024-07-30,2024-08-30,9948: 24.5 22.3 20.5 21.6 19.2 18.7 17.6 17.2 21.2 19.4 21.8 23.3 24.9 22.2 21.8 19.7 19.7 21.2 21.4 21.5 22.6 26.5 25.7 25.1 20.3 20.3 17.7 18.4 18.7 14.6 18.9 15.2
2024-08-31,2024-09-29,9245: 19.2 23.9 23.4 20.5 24.4 24.0 23.1 20.7 19.1 19.5 21.4 22.0 23.6 23.3 22.9 29.8 28.6 21.6 21.0 21.7 22.2 20.6 21.8 22.1 21.3 18.5 18.3 13.5 14.4 10.7
2024-09-30,2024-10-29,13089: 11.9 10.9 11.9 13.2 13.2 10.9 10.1 8.5 11.9 9.6 11.3 13.8 11.8 10.4 7.6 2.2 8.4 8.0 10.4 10.2 12.3 12.6 9.9 9.8 12.8 6.9 11.1 12.1 13.5 13.3
2024-10-30,2024-12-01,15731: 10.0 8.8 8.7 11.5 11.7 10.0 10.0 9.6 10.8 7.3 7.9 9.3 10.9 11.9 10.2 9.2 7.9 11.9 11.0 7.8 2.6 -1.1 3.2 4.1 3.3 3.1 3.3 5.7 2.2 5.0 2.9 4.3 2.0
2024-12-02,2024-12-30,17340: 2.3 1.2 3.8 3.2 0.1 -2.0 -3.1 2.8 2.2 0.9 -0.6 0.2 0.8 2.4 2.5 3.0 -1.4 -0.4 -1.6 -1.6 -0.8 -1.3 1.9 2.2 2.9 -2.7 1.5 0.3 1.9
2024-12-31,2025-01-31,18176: -3.2 3.2 4.1 0.4 2.7 5.4 2.3 -1.0 -0.4 1.6 1.8 6.3 7.4 9.3 10.6 11.4 3.8 3.9 7.3 6.7 5.6 1.1 0.5 2.0 2.3 0.4 2.2 0.3 -1.4 -1.0 0.1 2.1
2025-02-01,2025-02-28,15828: 3.0 3.1 5.0 7.0 4.6 1.5 3.4 3.2 6.6 3.0 2.4 0.3 1.7 -0.7 -1.8 0.1 2.6 3.7 1.9 2.8 5.6 5.9 -0.3 0.4 4.2 1.5 1.0 3.7
2025-03-01,2025-04-01,16166: 4.8 2.8 4.6 6.3 8.2 6.3 3.5 5.8 2.9 3.3 7.8 7.5 3.7 5.0 7.2 5.7 4.5 5.2 1.7 3.2 4.7 6.0 8.4 7.1 9.0 9.6 10.2 9.2 11.1 11.0 4.8 5.9
2025-04-02,2025-05-03,14106: 6.9 5.4 5.0 6.2 8.3 6.0 5.8 4.9 6.0 6.0 5.8 7.5 13.4 9.2 8.2 8.7 10.1 9.3 13.4 11.3 11.4 13.7 13.5 12.8 13.6 13.1 8.6 8.6 8.3 9.3 8.3 5.1
2025-05-04,2025-05-31,9144: 5.5 10.0 12.1 16.2 16.3 15.0 12.3 10.8 9.3 15.1 13.7 17.2 15.2 16.4 15.2 13.6 16.6 19.1 20.7 19.0 18.5 17.4 15.4 17.7 18.2 19.1 16.2 19.2
2025-06-01,2025-06-30,9035: 20.6 20.7 19.4 19.4 22.3 21.5 20.6 21.7 22.2 21.6 20.2 19.7 18.0 21.1 23.2 22.2 22.6 19.9 19.4 20.8 20.9 17.9 17.6 18.4 20.3 20.5 23.4 21.0 26.3 25.0
2025-07-01,2025-08-01,7963: 25.5 23.7 21.6 23.0 18.6 22.2 17.4 14.9 18.6 21.8 20.0 21.1 19.1 18.8 17.9 20.5 21.8 18.2 19.0 17.3 21.7 21.8 21.5 19.5 24.2 24.7 25.7 24.6 22.0 19.3 22.3 20.8
2025-08-02,2025-08-29,6294: 20.3 19.6 21.8 21.2 23.8 22.2 24.9 23.7 20.0 18.3 20.6 21.4 24.9 25.5 23.2 19.8 19.6 17.8 19.1 16.2 16.9 18.2 14.5 17.9 18.0 18.1 17.0 13.6
2025-08-30,2025-10-01,8289: 11.9 17.2 17.1 15.5 14.1 18.0 21.4 18.0 17.7 19.2 17.8 21.1 22.4 20.7 18.9 20.1 19.1 16.8 13.1 14.5 10.3 9.1 11.1 13.6 15.4 18.3 16.8 16.2 13.4 11.3 9.8 11.6 18.5
2025-10-02,2025-11-01,9616: 18.1 16.2 17.9 19.5 18.2 15.3 16.3 11.0 9.1 10.9 8.0 10.0 11.7 12.0 10.3 10.1 9.8 12.0 12.2 10.6 6.8 8.4 11.2 8.1 6.0 2.9 5.6 4.1 4.1 6.3 7.0
2025-11-02,2025-12-01,10756: 10.2 9.4 10.3 12.1 10.1 10.4 12.4 13.6 10.2 11.8 9.6 7.4 8.5 5.1 6.0 6.8 6.5 5.9 6.9 4.5 3.2 5.4 7.2 8.6 9.3 12.2 5.7 0.3 3.4 2.9
2025-12-02,2025-12-30,11479: 2.6 2.7 5.0 7.3 5.1 6.1 5.6 6.6 8.6 11.1 10.6 10.9 10.0 5.6 6.4 9.6 5.9 4.7 6.6 4.6 4.0 5.3 2.5 3.8 4.2 7.3 2.4 1.6 6.7
2025-12-31,2026-01-31,13212: 5.5 3.3 6.7 5.7 3.0 2.3 4.0 6.4 8.2 3.7 2.7 3.2 1.5 0.3 0.6 2.3 1.3 0.4 4.1 4.6 4.6 1.0 1.4 1.8 2.7 2.7 4.7 6.9 6.0 4.9 1.1 1.6
2026-02-01,2026-03-01,12471: 1.4 0.0 3.8 4.3 -0.0 0.1 0.2 -1.8 -1.8 0.0 4.6 1.5 -2.1 0.9 1.8 2.3 2.6 5.3 2.6 3.6 6.5 5.5 1.8 0.6 -0.6 -0.7 1.2 3.0 5.0
2026-03-02,2026-03-29,11416: 7.8 6.0 3.6 1.6 7.4 7.2 6.2 4.6 4.8 6.5 3.1 2.0 4.3 0.0 -0.3 0.7 -3.3 -0.5 0.7 2.0 3.7 6.9 7.0 9.2 9.2 3.7 7.8 3.6
2026-03-30,2026-04-28,9644: 9.8 10.9 11.8 12.6 11.4 9.2 8.2 8.5 8.3 7.4 6.0 8.3 13.0 12.4 10.5 10.8 8.2 7.0 6.8 5.0 9.6 14.7 12.5 9.5 7.2 7.1 8.8 12.7 11.5 11.3
2026-04-29,2026-06-01,9044: 12.2 12.3 11.2 14.8 14.9 12.5 11.0 13.8 16.7 14.1 14.7 15.4 12.3 14.1 17.1 21.5 18.3 18.8 20.4 14.6 11.9 10.4 11.5 10.9 10.5 11.7 14.6 17.8 15.5 17.9 18.4 19.2 20.7 17.7
2026-06-02,2026-06-28,6774: 15.6 16.9 14.8 16.5 15.6 11.5 14.3 13.8 9.9 12.5 15.3 12.5 13.3 12.2 10.5 14.7 15.9 15.2 17.2 19.4 22.0 20.8 19.9 21.5 18.5 18.2 23.9
