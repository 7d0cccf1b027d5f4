2025-06-01,2025-06-30
2023-06-04,2023-06-30,8592: 17.0 18.3 15.9 18.0 17.0 19.1 13.4 13.4 11.5 15.2 14.9 15.6 20.1 18.6 20.3 17.6 19.7 15.5 14.8 19.5 18.9 20.0 16.5 19.5 23.7 26.3 20.5
2023-07-01,2023-07-31,9619: 22.7 21.4 18.9 20.0 19.7 24.1 20.3 20.0 21.4 23.3 17.5 15.8 21.6 21.8 18.5 19.1 19.8 23.7 20.7 22.3 21.7 25.0 20.1 19.1 18.2 19.3 25.3 24.3 26.0 22.5 21.8
2023-08-01,2023-08-31,9717: 21.6 18.9 17.8 23.5 23.0 22.4 23.2 20.8 21.8 19.0 17.9 20.6 23.3 18.8 19.0 18.0 21.8 20.8 21.7 18.7 17.4 19.6 16.9 20.0 22.8 20.7 19.6 20.6 19.5 18.3 17.8
2023-09-01,2023-09-29,8943: 16.6 19.6 18.6 21.3 19.1 19.7 18.5 19.5 17.5 17.4 16.5 16.3 17.3 21.1 20.4 20.5 19.0 20.1 21.4 17.3 21.2 19.8 21.0 17.5 16.3 15.0 14.1 15.9 16.0
2023-09-30,2023-10-30,11809: 15.8 16.6 15.1 16.4 9.5 9.2 14.3 16.0 18.1 18.0 14.6 11.6 12.2 10.3 10.2 12.4 17.8 12.8 6.0 10.3 8.0 8.1 9.1 9.7 12.2 10.2 9.8 11.3 12.0 7.8 6.3
2023-10-31,2023-12-03,19031: 6.1 4.3 3.7 4.1 2.3 4.2 3.9 2.8 4.0 5.0 7.3 7.0 7.1 3.3 3.2 4.2 4.2 1.9 2.6 2.6 5.2 7.7 10.7 10.9 8.1 6.6 4.3 4.3 1.0 1.1 0.2 -4.0 -6.8 -2.1
2023-12-04,2023-12-29,14741: 0.7 -0.7 -1.2 -1.9 -1.8 0.6 0.2 3.0 0.7 3.1 2.4 0.5 -0.4 1.1 5.3 7.6 7.4 9.4 6.7 3.4 3.2 0.3 -0.2 1.7 3.3 1.9
2023-12-30,2024-01-29,20755: -2.4 -5.0 -6.8 -4.3 -1.9 -1.7 -2.8 0.8 -2.7 -2.4 -4.9 -5.5 -1.9 -6.1 -1.5 -4.5 -4.4 -3.7 -0.8 -3.9 -2.8 0.2 0.2 1.5 0.7 0.3 2.5 3.9 0.9 -1.2 -0.9
2024-01-30,2024-03-03,19985: 0.3 -4.3 -1.8 -4.7 -0.8 1.8 1.3 -1.0 -0.3 4.1 5.4 5.7 7.4 1.6 4.7 -2.8 -0.7 -2.0 -0.6 -3.3 -5.0 0.3 1.9 1.1 5.4 3.9 4.9 3.7 5.5 6.6 7.6 5.2 3.0 4.3
2024-03-04,2024-04-01,14504: 3.6 5.0 4.5 5.0 5.7 4.7 7.1 3.9 2.6 3.8 4.5 9.3 4.7 5.6 5.3 4.8 5.0 4.5 7.5 7.4 6.4 3.4 6.5 1.5 4.2 8.4 8.5 8.2 12.6
2024-04-02,2024-05-02,11745: 9.9 9.3 8.9 5.1 11.7 14.3 11.3 11.8 12.6 10.6 15.5 14.8 12.1 12.2 12.1 11.6 9.1 14.7 15.1 15.2 12.6 12.0 14.1 13.4 12.8 8.2 9.7 11.3 11.0 13.7 11.1
2024-05-03,2024-05-29,8924: 10.4 14.0 14.3 17.3 20.4 19.2 18.5 19.2 18.2 16.8 18.2 19.0 15.4 15.5 16.4 20.6 16.9 16.5 16.3 15.2 12.5 12.5 13.4 10.6 10.3 16.0 15.5
2024-05-30,2024-06-30,10176: 17.3 21.6 18.7 18.5 16.8 17.7 20.3 19.8 20.7 24.6 25.7 26.1 23.1 22.3 17.4 14.0 21.0 20.8 22.0 21.0 24.2 23.2 21.3 22.5 24.7 21.6 19.6 23.1 21.5 24.3 22.0 24.7
2024-07-01,2024-08-02,9983: 20.3 14.8 20.2 20.0 20.0 18.9 24.0 23.8 25.1 24.5 22.5 24.5 22.9 22.5 23.8 20.7 23.1 23.9 25.3 22.1 17.7 20.9 19.7 20.6 22.7 19.9 22.1 23.1 27.1 22.2 23.7 23.5 24.3
2024-08-03,2024-08-31,8956: 24.0 20.0 21.4 23.3 21.2 22.3 17.4 15.8 13.9 19.5 22.4 22.7 21.8 21.7 17.2 18.5 17.4 17.5 17.5 19.0 19.3 21.7 19.9 20.6 19.7 20.2 18.9 23.0 21.5
2024-09-01,2024-09-29,9106: 17.6 14.7 17.1 15.2 16.7 14.1 11.1 16.8 15.6 20.5 23.4 21.4 17.9 20.7 22.2 19.3 19.4 18.9 18.4 19.7 21.0 18.3 15.5 15.4 14.4 12.6 12.1 14.0 16.4
2024-09-30,2024-11-01,12476: 13.5 12.9 14.1 14.2 11.7 11.2 15.8 16.5 15.8 14.2 15.5 17.9 15.2 8.0 10.1 8.6 9.6 6.3 9.2 13.0 13.7 14.9 11.5 13.7 11.6 9.4 12.7 10.3 9.3 6.0 9.6 5.5 6.4
2024-11-02,2024-11-29,14510: 4.0 4.4 6.7 8.9 10.6 6.0 4.2 1.0 4.4 5.8 5.6 4.4 3.2 0.8 2.3 3.9 4.9 1.9 3.0 3.4 5.5 7.9 9.5 11.7 10.8 6.6 6.9 8.0
2024-11-30,2024-12-29,16772: 12.3 8.5 4.6 0.5 0.1 3.8 5.1 3.1 2.7 1.7 0.4 -4.2 -3.0 -3.6 -3.5 1.9 3.6 4.9 2.9 4.1 1.8 0.7 1.6 1.1 2.8 3.0 1.5 3.7 5.3 4.1
2024-12-30,2025-01-31,19633: 2.5 -3.0 -3.8 -1.3 -0.9 1.6 6.1 5.3 7.9 5.3 1.9 2.0 1.7 0.1 0.3 -5.4 -3.5 -1.4 -1.4 -1.4 -2.1 -1.8 1.6 1.0 1.1 3.4 4.7 4.0 1.0 -1.1 0.3 -0.7 -0.2
2025-02-01,2025-03-02,17006: -1.8 0.7 3.4 2.2 7.3 6.2 7.0 6.8 2.3 6.6 2.6 0.2 1.5 1.6 2.2 1.9 -0.2 0.9 -0.4 0.4 -0.6 1.1 -0.2 -1.1 2.6 3.7 2.3 3.8 5.7 7.5
2025-03-03,2025-04-01,15518: 3.5 3.9 1.9 1.2 0.0 -1.7 0.6 0.7 0.7 -0.8 -0.7 -3.0 4.5 9.8 6.7 9.5 10.5 5.9 2.1 9.4 11.6 7.5 8.0 4.0 2.9 4.3 1.0 6.5 7.3 4.4
2025-04-02,2025-05-02,11938: 6.3 3.5 8.5 8.5 5.0 3.0 5.0 10.5 15.3 10.8 11.6 10.2 11.5 11.5 7.5 8.8 12.7 12.1 11.1 8.6 9.3 13.3 12.0 13.5 12.5 14.8 15.5 17.3 15.8 13.6 15.0
2025-05-03,2025-05-31,9577: 15.0 14.7 14.9 12.8 10.8 12.4 14.1 13.4 12.8 13.8 16.0 20.5 21.4 14.2 14.6 13.0 13.0 15.1 16.0 17.1 18.0 18.4 15.4 12.3 13.9 16.1 18.3 15.6 17.4
2025-06-01,2025-06-30,9110: 18.9 22.9 22.4 22.7 21.3 18.2 18.8 21.6 18.1 15.7 17.7 18.0 19.2 18.2 15.7 17.0 15.9 19.2 19.1 19.9 18.0 18.6 19.4 17.8 16.0 14.5 19.0 17.8 16.4 18.8
2025-07-01,2025-08-01,9364: 15.4 17.0 18.3 21.7 21.8 23.0 20.7 22.0 22.2 25.6 21.7 23.2 18.5 21.6 16.3 18.0 15.4 16.2 18.2 22.2 20.5 25.6 19.5 18.9 22.9 23.6 25.6 26.1 20.7 19.7 19.2 19.6
2025-08-02,2025-09-01,9353: 19.2 18.0 14.2 12.5 15.5 16.8 16.2 19.1 16.6 17.5 17.3 19.7 18.8 14.5 18.8 17.0 21.6 20.1 16.5 15.8 16.9 16.8 15.9 18.3 15.7 13.5 15.6 23.3 19.9 24.0 19.7
2025-09-02,2025-09-29,8508: 16.9 18.3 14.2 14.4 14.1 18.3 15.3 16.2 15.9 17.9 17.2 15.9 17.7 20.0 25.9 23.1 18.1 18.0 15.0 17.7 15.0 15.4 18.0 20.9 20.9 21.7 17.5 20.2
2025-09-30,2025-11-01,12102: 14.4 9.9 10.6 8.1 6.8 7.3 10.1 12.5 11.6 10.9 11.2 15.6 13.2 14.0 13.6 10.1 12.5 14.8 10.9 14.3 15.5 13.7 16.1 13.7 15.9 14.8 14.5 10.2 10.9 9.3 10.6 9.0 13.1
2025-11-02,2025-11-30,13865: 10.9 8.0 11.3 11.0 11.3 9.5 7.6 6.7 8.9 9.6 12.1 7.8 7.5 6.8 8.0 3.6 7.8 3.8 5.8 3.2 4.9 4.0 2.2 5.1 1.8 0.8 4.9 1.6 3.8
2025-12-01,2025-12-29,16125: 6.4 8.8 5.0 4.0 4.0 3.2 6.5 4.6 4.7 2.9 0.9 2.2 4.0 -0.4 -4.3 -1.0 -0.5 1.7 3.2 3.8 5.2 2.6 -0.1 -2.0 -2.6 -2.9 -2.1 2.3 2.6
2025-12-30,2026-01-27,15726: 3.8 1.9 5.9 4.2 3.7 5.3 10.3 6.3 5.1 2.4 4.2 4.2 6.7 6.5 1.7 -0.5 2.4 1.2 -1.4 -0.7 -6.4 -3.8 -3.6 -0.2 0.1 2.7 3.5 3.3 2.1
2026-01-28,2026-02-27,17521: -0.8 0.4 -1.4 3.4 5.8 5.6 3.8 2.5 3.3 -0.5 -0.9 -2.7 -0.9 -1.0 -0.2 1.1 3.0 3.9 4.9 8.2 4.9 1.5 -0.8 4.6 3.4 6.2 4.9 5.3 5.0 3.0 9.5
2026-02-28,2026-04-01,14760: 7.2 7.4 4.7 5.5 5.0 5.4 9.4 9.5 4.9 5.5 10.2 11.6 6.1 5.4 6.0 8.9 8.3 10.9 7.8 9.0 6.0 5.5 6.7 8.0 7.3 8.1 6.4 7.3 10.4 12.2 11.0 11.9 13.5
2026-04-02,2026-04-29,12499: 8.5 7.4 9.4 10.3 8.4 9.9 7.5 7.7 7.7 10.3 8.1 4.4 2.2 4.3 3.7 5.7 6.2 8.8 6.6 4.9 5.9 7.1 11.3 13.3 15.4 12.0 12.9 9.6
2026-04-30,2026-05-31,10162: 8.6 9.7 11.1 11.9 13.0 14.1 12.1 17.2 16.0 18.1 19.9 18.9 10.8 13.0 15.0 16.8 17.4 14.9 11.6 13.4 15.5 15.7 15.2 17.0 17.9 19.2 19.9 24.1 26.8 24.2 22.3 23.1
2026-06-01,2026-07-01,9224: 19.7 18.2 16.8 14.5 12.7 16.9 18.1 14.4 15.2 10.0 12.3 14.0 16.6 18.4 21.7 18.6 21.8 19.2 18.3 16.6 16.0 23.2 22.2 20.8 18.8 20.2 20.6 24.6 24.0 22.5 21.9
