2025-01-01,2025-01-31
2024-01-01,2024-01-31,12400: 0.2 -0.0 1.8 1.6 0.2 1.2 0.0 -1.0 -2.6 1.3 0.0 2.9 3.1 1.9 3.1 3.1 2.7 -0.8 -0.1 2.2 2.9 4.5 6.8 6.0 8.9 3.2 2.1 -3.7 -0.4 0.3 -0.2
2024-02-01,2024-02-29,14500: 3.1 1.6 2.3 0.4 1.6 3.9 4.6 5.4 6.3 4.5 4.4 3.7 5.1 7.6 4.9 5.5 9.7 11.1 7.3 6.6 6.2 5.5 6.4 8.3 7.2 6.6 4.0 4.0 5.0
2024-03-01,2024-03-31,10850: 4.7 0.7 1.1 5.5 5.3 7.3 8.8 8.1 7.2 11.2 10.6 6.8 8.0 7.6 7.2 8.3 8.1 12.0 10.7 10.0 11.6 8.9 10.6 9.4 11.4 8.3 9.0 5.2 5.0 6.0 7.8
2024-04-01,2024-04-30,18000: 12.3 15.2 11.1 7.2 5.2 3.3 2.0 3.7 4.9 4.8 11.3 8.4 14.3 15.8 17.5 14.8 18.2 17.5 19.7 21.5 18.2 15.7 16.2 17.8 12.9 11.3 13.2 12.5 17.7 16.5
2024-05-01,2024-05-31,13950: 20.1 19.6 14.3 16.2 13.7 15.0 13.8 13.2 11.9 15.8 13.2 11.2 13.0 14.3 14.9 13.1 12.6 15.7 13.6 15.8 17.7 17.7 14.8 19.7 19.2 19.1 17.8 15.7 15.7 16.8 11.5
2024-06-01,2024-06-30,16500: 13.9 16.1 17.4 14.4 12.5 12.0 13.9 17.8 15.2 20.5 22.0 21.8 22.8 23.0 20.0 20.3 18.9 20.1 19.1 20.9 22.7 20.5 22.7 24.9 21.5 23.1 22.4 19.4 19.0 19.0
2024-07-01,2024-07-31,11625: 19.6 24.2 20.8 23.8 26.0 24.1 21.8 18.8 17.6 23.1 17.7 19.7 18.6 23.5 23.4 19.7 19.0 20.0 20.6 18.6 18.7 18.4 20.2 21.0 21.5 20.0 22.0 20.4 18.7 18.4 18.4
2024-08-01,2024-08-31,17825: 20.4 19.9 19.0 17.8 18.5 19.5 25.1 24.3 25.0 20.0 22.0 16.3 18.9 21.6 18.2 18.7 22.4 20.1 21.0 20.2 18.0 15.6 16.6 14.2 16.5 15.5 18.4 17.4 13.9 12.5 13.6
2024-09-01,2024-09-30,12750: 13.1 16.5 21.5 20.2 17.6 18.8 19.1 16.8 16.5 16.8 17.8 19.9 17.8 14.5 11.4 16.8 15.6 14.7 20.3 21.2 24.3 21.1 17.7 15.6 16.7 16.9 17.0 21.0 21.9 17.0
2024-10-01,2024-10-31,16275: 16.9 17.1 14.3 14.8 11.0 6.1 6.4 8.0 11.9 12.5 13.1 14.5 14.0 13.7 13.5 14.5 13.3 15.1 11.5 10.8 7.4 12.5 10.3 9.5 6.7 6.3 3.8 2.9 3.8 7.6 11.3
2024-11-01,2024-11-30,14250: 10.5 10.9 8.8 5.9 8.5 9.4 7.3 5.5 7.4 11.6 10.9 15.1 13.1 11.8 11.1 11.9 6.7 6.7 9.1 4.5 5.2 6.8 10.0 11.8 9.6 12.6 7.7 3.5 6.6 3.3
2024-12-01,2024-12-31,12400: -0.1 -2.3 -1.6 2.9 5.4 3.0 6.1 5.9 4.8 8.6 5.8 3.3 5.5 2.7 0.4 4.5 7.4 2.9 5.0 2.0 1.0 -1.6 -7.0 -5.5 -3.9 -1.5 -1.2 -2.9 -4.5 -3.6 -2.1
2025-01-01,2025-01-31,3100: -0.1 -2.5 -1.1 -0.9 4.4 3.5 3.2 3.2 4.9 1.8 1.8 1.9 2.2 1.8 1.0 1.7 -0.8 3.9 3.6 -0.6 -0.2 2.9 2.5 2.3 -2.6 2.3 2.6 -1.6 -1.2 3.4 0.0
2025-02-01,2025-02-28,7560.0: 1.2 2.2 6.4 2.2 2.0 6.1 2.8 4.7 5.5 3.3 2.2 1.6 1.7 2.4 2.7 4.9 5.7 4.7 4.6 3.6 5.2 4.9 6.1 6.5 9.0 6.5 8.0 5.5
2025-03-01,2025-03-31,18135.0: 6.7 7.6 6.9 6.6 10.6 13.5 15.1 11.5 12.6 8.1 3.5 8.1 9.6 10.2 12.3 14.4 12.8 11.7 11.7 12.3 11.2 7.2 12.9 9.7 7.9 9.3 8.9 9.9 14.8 16.1 12.9
2025-04-01,2025-04-30,8086.5: 12.4 11.3 13.4 12.8 10.9 10.8 11.6 8.3 9.2 7.4 7.7 8.3 4.8 6.5 7.2 9.2 11.0 11.2 14.1 14.4 16.5 13.9 15.1 12.9 7.6 9.8 12.6 14.2 13.7 15.0
2025-05-01,2025-05-31,18148.95: 14.7 16.0 12.1 11.7 11.2 15.4 14.1 15.0 13.2 15.4 13.8 16.1 16.2 16.4 16.9 13.1 13.0 14.5 14.2 17.6 19.2 16.9 19.5 18.3 19.2 21.4 17.8 15.9 16.4 16.3 13.1
2025-06-01,2025-06-30,12960.0: 16.1 17.2 17.0 19.7 18.1 21.1 21.4 22.4 20.1 17.3 22.8 20.4 20.0 21.8 18.4 18.1 15.7 20.2 20.9 23.0 25.4 26.9 19.5 16.0 19.5 22.4 21.2 20.6 22.5 17.9
2025-07-01,2025-07-31,13113.0: 23.3 20.3 18.7 19.3 20.5 16.2 18.3 19.7 22.5 21.3 24.5 27.9 24.7 23.0 24.6 26.3 24.7 26.2 21.3 23.3 23.6 24.9 24.8 25.2 23.0 25.5 19.6 20.6 19.3 24.1 23.3
