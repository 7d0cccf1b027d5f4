2026-01-12,2026-01-16
2024-10-02,2024-11-01,17477: 13.3 14.8 13.2 12.5 7.8 8.2 7.2 10.6 12.4 8.5 6.3 10.3 10.1 11.5 10.1 11.2 8.4 12.5 12.1 8.2 11.2 10.7 10.3 5.6 6.8 7.6 9.9 10.5 8.9 7.3 6.9
2024-11-02,2024-11-28,21449: 6.4 8.6 9.2 3.6 4.5 7.5 9.1 7.7 4.8 6.4 3.9 7.5 6.4 4.3 3.5 2.4 2.1 1.5 1.8 3.3 5.1 2.6 1.1 1.2 2.3 3.2 -1.0
2024-11-29,2024-12-30,27816: -1.5 2.6 1.7 -0.4 3.0 2.5 6.7 8.4 3.0 -1.5 -3.0 -3.4 -2.7 -5.0 -9.0 -2.2 -2.7 1.4 3.1 -0.3 0.7 2.0 0.6 0.8 0.0 1.3 5.2 2.1 5.4 5.3 4.8 3.6
2024-12-31,2025-02-01,25185: 5.2 2.6 2.0 1.3 -0.7 -2.4 -3.3 -3.0 -6.0 0.6 1.2 1.2 2.5 1.7 2.6 3.2 4.1 -1.7 1.4 1.6 2.8 3.3 3.2 5.7 3.5 3.9 2.4 2.1 7.1 9.2 7.5 7.6 5.3
2025-02-02,2025-03-02,23649: 5.7 7.3 6.3 4.7 1.9 -1.9 -1.7 0.7 -0.9 -1.4 0.8 3.4 0.7 2.7 0.7 1.1 -1.0 3.4 3.2 5.9 8.6 7.3 5.7 5.6 4.6 5.9 7.2 5.6 4.6
2025-03-03,2025-04-02,24170: 2.3 0.6 1.2 0.0 -1.4 2.1 4.3 4.5 3.9 5.7 4.2 2.9 5.8 3.7 2.5 4.7 4.5 2.9 3.6 3.9 3.2 4.9 7.1 9.4 6.0 6.7 7.2 2.9 2.5 4.3 1.6
2025-04-03,2025-05-01,12295: 4.3 4.3 8.8 8.9 12.1 13.1 14.3 12.7 11.1 9.1 10.2 13.7 16.9 15.1 12.9 12.2 14.3 15.6 15.7 13.3 13.9 13.3 14.3 12.0 13.8 14.4 10.2 12.3 13.4
2025-05-02,2025-06-01,12296: 12.2 11.0 13.1 12.1 13.4 13.8 12.8 10.8 16.9 14.7 15.4 15.0 15.1 11.9 11.1 9.7 14.2 13.0 12.1 15.4 16.5 19.5 20.0 19.2 16.6 20.2 19.0 16.6 16.5 16.5 20.1
2025-06-02,2025-07-01,9593: 17.3 19.3 18.4 20.8 20.2 20.4 21.1 22.9 23.7 23.3 21.0 22.5 25.5 26.5 20.3 20.8 22.5 21.4 17.6 18.7 17.5 19.1 19.0 14.7 19.1 18.0 14.5 20.5 20.0 19.6
2025-07-02,2025-08-02,10615: 21.8 23.6 22.9 19.9 19.9 17.3 18.6 18.3 17.0 13.7 20.7 20.6 24.5 21.6 22.3 25.9 26.2 23.2 18.0 15.7 18.3 20.7 22.3 22.1 22.3 23.3 22.1 22.6 23.2 20.5 22.5 25.7
2025-08-03,2025-08-30,8805: 25.5 25.8 22.3 17.7 13.6 15.7 16.0 19.6 16.4 17.6 19.2 22.3 21.9 23.2 26.7 23.5 22.5 21.0 21.5 22.2 22.2 17.1 14.6 14.1 15.7 15.8 20.4 22.0
2025-08-31,2025-09-30,10849: 21.3 24.5 23.0 20.8 21.0 21.9 23.1 23.9 21.4 22.2 19.1 15.4 14.3 16.2 12.8 17.4 16.8 17.8 16.3 13.2 13.2 15.0 12.8 14.0 12.1 9.2 8.6 11.2 9.0 11.9 12.5
2025-10-01,2025-10-30,14224: 12.8 16.3 11.4 11.2 13.8 13.8 12.7 11.9 11.2 10.5 15.0 14.6 13.9 10.9 12.3 14.2 10.6 10.1 9.1 11.8 11.2 9.2 8.1 11.0 11.4 11.2 11.2 8.4 6.6 9.5
2025-10-31,2025-12-01,18277: 6.6 9.8 5.0 6.3 5.1 4.5 4.3 4.0 7.5 10.0 6.5 4.2 8.5 11.7 11.8 5.7 8.4 5.6 6.9 4.4 5.3 4.3 5.4 3.3 4.2 2.3 3.6 3.4 9.0 9.4 3.5 4.5
2025-12-02,2025-12-29,16569: 3.6 4.3 5.5 7.3 2.4 3.7 0.7 0.2 2.4 4.8 6.2 1.1 0.0 3.4 2.7 6.2 7.7 6.5 5.2 1.6 3.3 8.3 7.8 10.0 7.2 6.8 6.2 5.0
2025-12-30,2026-01-29,17106: 10.4 8.7 7.4 5.4 5.9 4.1 4.8 7.4 7.2 5.5 6.9 5.8 7.9 6.9 6.6 4.5 5.6 6.1 6.3 5.0 6.4 5.0 2.6 3.0 8.2 4.5 3.2 2.1 3.4 3.3 2.2
2026-01-30,2026-02-28,19089: 6.2 4.0 3.1 4.7 4.4 2.3 2.0 2.8 3.3 3.8 4.5 4.7 2.0 3.9 3.8 2.7 0.3 2.9 5.4 6.2 2.0 6.7 8.1 7.9 3.8 5.9 4.9 6.3 5.2 7.6
2026-03-01,2026-03-29,17587: 5.7 2.4 2.1 3.8 2.1 0.1 4.1 3.1 4.7 0.2 3.5 5.9 8.0 5.9 4.2 5.0 5.7 5.2 2.9 6.0 6.5 7.2 4.3 4.1 4.9 5.2 3.7 3.4 1.6
2026-03-30,2026-05-02,12947: 7.4 8.9 8.8 9.3 8.8 8.8 11.7 9.1 8.2 10.0 11.0 9.9 13.6 15.1 12.1 15.5 14.9 13.0 14.3 11.7 11.3 12.5 11.6 10.1 11.6 8.9 9.6 8.6 7.9 6.8 10.3 8.0 11.8 12.8
2026-05-03,2026-05-31,8953: 12.2 11.8 11.7 10.4 10.6 11.1 11.2 10.5 9.6 11.7 9.4 11.7 11.6 15.7 17.5 17.8 17.3 16.3 16.0 15.9 11.6 14.0 17.6 17.7 21.6 22.2 19.4 15.6 16.1
2026-06-01,2026-07-02,8710: 10.3 6.6 12.4 11.8 13.6 13.5 15.1 14.4 17.7 19.6 18.8 20.1 15.7 19.0 17.0 18.7 18.3 16.2 20.6 23.9 19.1 20.7 17.5 20.9 19.5 20.8 22.4 26.7 24.3 22.8 20.9 21.9
