2025-10-01,2025-10-30
2024-10-02,2024-11-01,16123: 10.7 11.4 16.7 19.5 17.0 17.2 14.6 13.3 8.2 8.3 7.0 10.2 11.9 8.0 5.7 9.7 9.4 10.9 9.4 10.5 7.7 11.8 11.5 7.5 10.5 10.0 9.6 4.9 6.2 6.9 9.2
2024-11-02,2024-11-28,18410: 7.8 8.3 13.9 12.8 8.9 10.1 10.1 4.0 4.6 7.4 8.9 7.3 4.3 5.9 3.4 7.0 5.9 3.7 2.9 1.8 1.5 0.9 1.2 2.8 4.6 2.1 0.6
2024-11-29,2024-12-30,30190: 1.8 6.0 1.9 5.0 0.6 3.9 2.5 0.0 3.1 2.5 6.6 8.2 2.8 -1.8 -3.4 -3.7 -3.1 -5.4 -9.3 -2.5 -3.1 1.1 2.8 -0.6 0.4 1.7 0.3 0.6 -0.2 1.0 5.0 1.9
2024-12-31,2025-02-01,29211: 3.8 5.8 7.2 6.2 7.0 3.8 2.8 1.8 -0.4 -2.2 -3.2 -2.9 -6.0 0.6 1.2 1.2 2.5 1.7 2.6 3.2 4.1 -1.7 1.4 1.6 2.8 3.3 3.3 5.8 3.6 4.0 2.6 2.2 7.2
2025-02-02,2025-03-02,23830: 3.2 5.5 6.9 1.1 2.9 5.4 5.1 3.9 1.4 -2.2 -1.8 0.8 -0.7 -1.2 1.0 3.7 0.9 3.0 1.0 1.5 -0.7 3.7 3.6 6.3 9.0 7.7 6.1 6.0 5.0
2025-03-03,2025-04-02,20934: 3.6 5.2 1.6 6.5 3.9 1.8 2.2 0.9 -0.6 2.8 5.0 5.1 4.5 6.3 4.8 3.5 6.3 4.3 3.1 5.3 5.1 3.5 4.2 4.6 3.8 5.5 7.7 10.0 6.6 7.4 7.8
2025-04-03,2025-05-01,12347: 7.1 9.9 11.3 6.4 7.8 7.0 10.9 10.6 13.4 14.2 15.3 13.7 11.9 9.9 11.0 14.5 17.6 15.8 13.6 12.9 15.0 16.3 16.4 14.0 14.6 13.9 15.0 12.7 14.5
2025-05-02,2025-06-01,10542: 15.3 10.6 13.4 15.6 14.0 12.5 14.3 13.1 14.3 14.6 13.6 11.6 17.6 15.3 16.0 15.6 15.8 12.5 11.7 10.3 14.8 13.6 12.7 16.0 17.1 20.0 20.5 19.7 17.2 20.8 19.5
2025-06-02,2025-07-01,8326: 20.4 20.1 21.4 20.3 17.6 19.6 18.7 21.2 20.6 20.8 21.5 23.3 24.1 23.7 21.4 22.9 25.9 26.9 20.6 21.1 22.8 21.7 17.9 19.0 17.8 19.4 19.3 15.0 19.4 18.3
2025-07-02,2025-08-02,9872: 23.2 23.3 22.9 22.3 21.1 23.2 22.6 19.7 19.8 17.2 18.6 18.3 17.0 13.8 20.8 20.6 24.5 21.6 22.3 25.9 26.2 23.2 18.0 15.7 18.3 20.7 22.2 22.0 22.2 23.2 22.0 22.5
2025-08-03,2025-08-30,8669: 20.7 20.3 26.6 24.3 24.5 25.0 21.7 17.2 13.1 15.4 15.6 19.2 16.1 17.2 18.9 21.9 21.6 22.9 26.4 23.1 22.2 20.7 21.1 21.8 21.7 16.7 14.2 13.7
2025-08-31,2025-09-30,11000: 14.3 15.8 16.0 16.6 17.6 21.8 20.9 19.2 19.7 20.8 22.2 23.1 20.7 21.5 18.5 14.8 13.7 15.6 12.2 16.8 16.2 17.2 15.7 12.6 12.6 14.4 12.2 13.4 11.5 8.6 7.9
2025-10-01,2025-10-30,14065: 6.6 9.7 13.2 13.2 13.9 16.9 11.6 11.1 13.6 13.5 12.3 11.4 10.6 9.9 14.3 13.9 13.2 10.3 11.6 13.6 10.0 9.5 8.6 11.2 10.6 8.7 7.6 10.5 10.9 10.7
2025-10-31,2025-12-01,19356: 9.5 8.5 6.7 6.7 4.4 8.1 3.6 5.3 4.2 3.7 3.6 3.3 6.9 9.4 6.0 3.6 8.0 11.1 11.3 5.3 8.0 5.1 6.4 3.9 4.9 3.8 4.9 2.8 3.8 1.9 3.2 3.0
2025-12-02,2025-12-29,16683: 5.1 9.4 5.0 3.6 1.5 2.7 4.3 6.3 1.6 3.1 0.1 -0.3 2.0 4.4 5.8 0.7 -0.3 3.1 2.4 5.9 7.4 6.3 4.9 1.3 3.1 8.0 7.6 9.7
2025-12-30,2026-01-29,16047: 9.7 8.7 9.0 7.7 12.3 9.9 8.2 5.9 6.2 4.4 4.9 7.5 7.2 5.5 6.9 5.8 7.9 6.9 6.6 4.4 5.5 6.1 6.3 5.0 6.5 5.0 2.6 3.1 8.2 4.6 3.2
2026-01-30,2026-02-28,16627: 5.6 6.6 8.2 10.7 12.2 8.3 6.2 6.9 5.9 3.4 2.9 3.5 3.9 4.2 4.9 5.0 2.3 4.2 4.1 2.9 0.6 3.2 5.7 6.5 2.3 7.0 8.5 8.2 4.2 6.2
