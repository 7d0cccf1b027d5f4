2025-06-01,2025-06-30
2023-06-03,2023-07-03,9000: 19.2 23.8 19.2 14.7 16.5 16.9 21.5 20.4 19.9 19.3 17.1 19.3 16.4 20.0 19.9 21.0 19.4 17.5 22.2 22.6 24.5 23.7 28.4 26.8 22.6 23.6 23.6 17.6 18.3 21.1 22.8
2023-07-04,2023-07-30,8044: 19.5 14.4 14.9 14.4 14.5 13.7 16.9 15.9 19.3 19.5 21.3 22.4 24.8 22.3 19.8 23.3 24.6 27.1 21.8 24.1 19.2 22.2 20.5 18.0 21.0 20.3 24.4
2023-07-31,2023-09-01,9554: 19.5 22.6 21.1 17.9 19.7 24.8 23.4 22.7 21.1 18.9 17.7 15.5 13.8 15.8 20.6 21.5 22.0 21.9 19.3 19.7 18.7 20.9 23.1 24.7 23.8 24.6 21.4 20.4 19.3 17.1 15.2 14.2 14.3
2023-09-02,2023-10-03,9722: 19.9 24.8 23.5 22.1 21.8 21.4 24.0 22.3 20.5 18.5 18.4 17.7 18.8 16.8 14.9 16.3 18.5 18.6 17.9 18.6 17.4 14.4 17.3 19.1 13.5 15.4 17.9 17.5 16.2 13.5 9.7 9.9
2023-10-04,2023-11-01,11485: 9.6 11.1 9.4 10.8 8.9 8.8 9.0 11.8 12.7 10.9 10.8 10.8 10.8 8.8 11.1 11.5 11.5 16.6 13.5 13.9 9.3 13.5 10.2 7.6 7.6 5.8 4.0 7.0 8.8
2023-11-02,2023-12-02,14693: 8.9 11.7 7.3 10.6 7.6 6.6 4.0 6.9 4.1 6.5 8.8 8.8 8.0 8.7 5.4 5.1 1.9 1.6 4.6 3.1 2.8 5.7 7.1 2.2 3.5 2.4 6.1 5.5 8.2 8.7 9.4
2023-12-03,2023-12-31,15068: 7.1 7.4 6.2 5.2 5.8 2.6 3.6 4.1 1.1 -2.0 -1.8 5.5 8.1 8.9 6.2 5.5 4.1 5.9 5.9 0.5 2.7 4.4 2.4 0.5 2.1 0.6 1.5 1.5 0.3
2024-01-01,2024-02-01,18626: 5.1 2.1 5.4 5.1 2.9 -0.7 -1.3 -5.2 -4.7 -4.6 -4.4 -3.1 -2.1 -1.3 0.5 2.3 2.7 -1.2 -2.1 1.4 2.6 2.5 3.8 2.8 0.1 2.1 1.2 3.6 2.9 3.1 3.7 5.5
2024-02-02,2024-03-01,15830: 5.2 3.2 3.2 4.8 2.5 5.5 -0.7 -1.3 1.8 1.1 -0.8 -1.1 3.3 6.9 2.5 1.0 -0.0 3.9 3.1 3.8 4.0 3.7 2.8 5.1 4.7 2.0 2.2 -0.2 1.2
2024-03-02,2024-04-02,15338: -0.0 2.9 3.2 3.9 1.8 2.2 3.6 6.2 3.3 5.8 4.3 4.2 3.6 3.1 4.8 10.3 10.5 9.5 9.8 9.6 10.8 8.4 7.7 13.8 11.5 11.7 12.3 9.1 4.7 0.9 3.3 3.7
2024-04-03,2024-04-30,10908: 4.5 4.6 4.7 5.1 3.4 10.0 13.2 9.8 11.1 11.2 10.8 14.6 15.1 11.4 10.6 6.9 9.1 10.3 11.2 11.0 11.4 12.3 16.6 15.9 14.3 15.1 16.4 18.1
2024-05-01,2024-06-02,11508: 16.2 12.6 12.9 11.6 8.8 10.8 5.2 8.0 5.3 8.9 13.4 10.6 9.7 7.6 10.5 9.9 13.6 16.8 13.5 14.4 15.0 16.6 19.1 18.5 18.9 21.8 16.5 16.1 18.7 18.7 17.8 17.2 16.6
2024-06-03,2024-06-30,8246: 21.2 22.6 21.9 16.6 17.5 17.2 14.5 19.7 24.8 20.6 21.8 20.6 20.8 19.2 19.6 22.7 22.5 21.0 20.0 18.1 18.1 15.9 19.8 15.5 17.2 16.3 16.0 16.1
2024-07-01,2024-07-31,9112: 16.2 14.7 16.8 16.9 21.4 19.2 23.6 20.5 19.0 15.9 13.6 15.4 18.5 22.8 18.8 20.7 17.1 19.3 20.4 20.9 23.2 21.5 25.7 21.2 19.6 17.5 18.7 20.3 22.4 17.7 19.2
2024-08-01,2024-08-29,8688: 19.3 20.7 18.1 20.1 24.8 21.1 20.0 20.6 21.0 17.2 20.4 20.7 20.3 19.6 24.6 20.4 20.0 18.9 20.9 21.3 22.7 22.0 27.0 24.9 23.4 21.2 21.6 19.7 20.2
2024-08-30,2024-09-28,9004: 19.8 19.5 18.7 18.8 15.0 13.1 14.8 16.6 13.6 19.3 22.5 24.9 20.8 21.4 18.5 22.8 23.8 20.6 21.9 26.4 25.4 24.1 24.0 25.2 25.8 21.1 18.5 18.7 17.4 14.6
2024-09-29,2024-11-01,13846: 14.7 15.2 14.8 16.4 16.5 12.0 11.1 13.0 14.6 13.3 12.3 10.2 11.4 12.2 11.7 9.7 11.3 11.0 9.0 10.0 11.9 6.1 8.3 9.3 7.7 5.1 5.2 7.1 5.4 3.4 7.2 6.1 7.5 2.7
2024-11-02,2024-11-30,14366: 1.3 4.0 3.6 5.0 9.1 8.6 7.9 7.4 6.1 9.8 6.9 4.7 7.1 9.6 5.2 6.0 5.9 4.2 4.6 3.0 4.7 4.6 5.1 4.6 4.4 7.1 4.3 3.1 4.7
2024-12-01,2025-01-01,18483: 4.6 -0.5 0.3 0.9 2.1 0.7 -0.0 3.2 3.1 8.0 7.6 8.1 5.7 7.3 3.1 1.5 -0.5 -0.2 -1.0 -1.8 0.0 -3.3 -2.3 0.9 0.3 -0.3 -0.4 -1.9 -1.9 -1.6 -1.7 -2.6
2025-01-02,2025-01-31,18577: -1.0 -1.0 -2.2 -1.6 -1.4 -1.8 2.5 5.0 4.8 6.1 5.0 4.0 2.9 1.5 1.2 3.4 0.2 0.3 -2.8 -1.0 -0.4 -6.3 -10.2 -4.4 -5.2 -3.5 -3.6 -2.2 -2.9 0.3
2025-02-01,2025-02-28,15611: 1.7 3.6 4.9 2.5 -1.1 0.9 -0.0 0.3 2.8 1.3 2.0 -0.1 1.4 -0.4 0.7 2.6 5.3 3.4 5.3 5.2 4.6 5.0 4.7 5.0 3.6 2.5 0.5 -0.5
2025-03-01,2025-03-31,15660: -1.8 1.4 0.8 -1.2 1.2 -3.3 -1.5 5.2 3.6 6.7 5.0 1.6 3.0 4.1 6.2 7.4 7.3 10.1 9.0 10.7 12.4 8.2 2.5 -0.1 5.1 3.8 5.5 9.8 11.9 11.3 8.5
2025-04-01,2025-04-29,10725: 8.9 10.8 10.7 10.8 12.9 12.3 12.8 10.1 6.8 6.0 11.2 10.9 12.7 11.9 10.9 11.6 11.1 7.7 9.7 14.0 14.5 16.1 14.6 14.5 14.5 17.0 17.9 12.1 15.0
2025-04-30,2025-05-31,10439: 14.8 14.5 10.1 12.5 13.3 12.3 13.0 16.9 12.5 12.2 15.1 13.4 13.3 12.5 13.0 13.1 16.2 14.0 12.9 13.8 16.2 19.1 21.0 22.6 23.0 21.3 21.8 20.2 16.2 16.5 14.2 16.0
2025-06-01,2025-06-30,9032: 19.3 21.4 18.3 20.9 19.2 15.9 17.5 22.0 21.2 23.2 21.3 19.2 18.0 17.1 19.7 23.2 20.3 19.5 19.2 19.1 20.9 22.3 24.2 22.6 25.2 25.5 24.7 19.7 16.9 16.6
2025-07-01,2025-07-28,8492: 21.3 21.2 19.0 16.9 16.4 18.6 18.7 20.7 18.4 17.6 20.5 22.2 22.0 19.8 17.5 13.1 15.7 15.4 17.3 19.4 18.5 16.5 15.8 19.0 16.1 17.0 18.6 22.7
2025-07-29,2025-08-30,9917: 20.9 22.8 21.7 18.2 18.7 22.6 21.3 23.0 18.8 18.4 19.2 19.9 19.7 19.4 21.1 21.2 20.4 19.5 25.0 25.7 19.7 21.8 21.6 23.2 21.1 21.6 17.7 23.8 22.2 19.0 17.4 18.6 15.0
2025-08-31,2025-09-30,9542: 15.3 16.3 18.8 17.4 17.4 17.5 20.4 22.8 17.6 17.1 18.2 19.4 20.7 16.0 16.1 16.6 16.9 15.3 16.2 12.8 14.0 15.2 17.8 15.7 13.6 12.3 14.7 17.0 16.1 19.4 17.7
2025-10-01,2025-11-01,12488: 17.4 16.4 15.2 15.8 15.1 16.5 15.1 12.1 11.8 14.5 12.2 13.3 15.0 12.3 15.8 13.8 11.4 10.5 9.6 7.6 8.1 6.5 7.1 8.0 8.5 8.3 7.5 5.4 6.9 5.8 6.2 5.6
2025-11-02,2025-11-27,12783: 6.2 8.4 8.2 6.4 6.2 11.7 9.6 6.1 4.8 4.8 3.7 8.9 6.0 4.6 8.5 12.1 10.7 4.5 3.0 2.0 5.6 4.1 8.1 2.2 -0.5 2.6
2025-11-28,2025-12-29,16200: 7.1 10.2 11.2 8.6 11.5 8.2 7.9 3.5 5.0 7.5 1.9 5.2 5.6 6.5 5.1 3.8 5.9 7.1 7.0 3.3 3.5 1.9 2.0 4.8 8.0 6.5 8.2 5.9 -1.1 -2.0 1.0 5.3
