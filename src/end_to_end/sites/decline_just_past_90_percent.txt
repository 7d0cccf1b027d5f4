2025-06-01,2025-06-30
2024-06-01,2024-07-01,9653: 16.2 18.3 16.3 17.0 14.7 14.0 16.3 15.4 17.3 20.8 23.1 23.9 16.4 16.3 14.7 16.2 16.1 16.2 15.2 17.3 19.4 18.0 18.4 16.1 18.1 17.9 19.4 18.1 18.9 19.6 21.3
2024-07-02,2024-07-30,8897: 21.8 23.6 22.1 20.7 15.8 18.5 19.5 21.4 17.3 17.6 17.6 14.8 19.0 22.6 19.5 21.2 25.3 21.5 23.8 26.8 29.5 24.1 21.0 21.7 24.4 20.8 19.4 17.5 21.2
2024-07-31,2024-08-29,9354: 22.6 21.6 20.3 20.5 21.3 19.3 17.4 17.7 18.3 17.0 18.7 19.2 19.5 20.8 20.5 19.7 21.3 20.1 19.4 17.3 18.3 18.7 18.6 17.4 20.1 22.3 20.7 16.8 17.8 17.8
2024-08-30,2024-09-29,10150: 21.0 18.2 17.9 21.2 21.2 18.7 16.6 15.7 16.2 18.3 18.4 19.9 21.1 20.2 22.2 22.3 20.3 18.8 18.1 15.9 13.0 14.0 13.4 15.5 14.2 14.8 15.4 14.3 14.9 13.3 12.7
2024-09-30,2024-10-29,11931: 14.4 15.7 10.8 13.1 13.7 13.4 12.0 11.9 12.7 10.7 13.2 11.1 11.4 11.6 11.5 15.8 15.8 16.3 13.2 13.8 13.2 10.8 9.9 6.7 10.0 8.8 11.0 9.3 6.4 5.7
2024-10-30,2024-11-29,15142: 2.6 6.1 8.8 9.6 6.6 5.2 11.3 9.8 9.9 9.6 9.0 8.2 6.7 5.7 1.5 6.9 6.6 3.7 5.7 7.4 3.8 3.3 7.4 8.2 8.4 9.8 8.2 6.6 9.8 7.9 6.8
2024-11-30,2024-12-29,15972: 6.3 7.1 5.4 7.4 2.7 -3.1 2.3 2.8 0.3 0.9 3.9 5.8 3.3 3.8 5.4 3.1 3.1 2.3 2.0 2.6 1.2 3.7 4.9 2.4 6.4 2.3 2.2 2.7 1.0 1.1
2024-12-30,2025-01-27,15888: 1.6 1.4 2.2 1.0 1.7 0.5 3.1 3.4 4.2 2.5 -0.9 -0.1 0.4 3.3 5.0 3.9 3.2 0.5 0.8 1.5 0.7 -1.4 2.4 0.1 4.4 6.3 8.4 4.5 5.2
2025-01-28,2025-03-03,20827: 2.5 -0.4 0.0 1.6 1.1 -1.7 2.2 3.1 0.6 -0.8 0.7 -3.4 -4.8 -0.0 -2.3 -1.0 -4.4 0.2 -4.3 -0.4 -1.3 2.7 5.5 3.0 2.3 3.1 0.9 1.9 3.8 0.1 3.5 3.4 1.1 3.4 3.6
2025-03-04,2025-03-30,12402: 4.9 6.3 3.9 9.6 9.5 13.0 10.2 10.1 9.5 8.1 8.2 8.2 9.4 9.3 8.6 9.2 11.7 10.5 10.9 10.1 5.0 3.8 3.0 1.4 2.1 0.1 3.2
2025-03-31,2025-05-01,13084: 2.7 2.6 0.5 2.5 5.9 9.9 7.6 9.1 9.3 11.2 8.3 7.5 9.8 8.9 9.2 8.7 8.6 8.2 12.7 7.8 8.8 13.7 13.5 14.9 16.0 16.3 17.9 18.5 14.7 13.2 12.8 11.4
2025-05-02,2025-05-31,9835: 13.9 14.6 13.7 17.0 18.5 18.3 15.0 13.8 14.7 17.5 16.8 16.4 17.4 17.2 16.6 14.0 17.4 17.0 15.8 15.9 13.3 10.7 8.8 12.2 10.8 13.1 11.9 9.8 10.9 11.4
2025-06-01,2025-06-30,9201: 13.9 13.2 13.1 15.4 14.3 14.8 17.5 15.3 12.8 13.3 12.5 15.5 16.7 14.0 15.4 12.1 11.7 13.1 15.8 18.5 16.6 18.7 19.6 19.4 17.6 21.3 16.9 19.1 21.5 24.4
2025-07-01,2025-07-28,6942: 24.5 20.1 22.5 21.7 18.6 18.7 19.7 19.3 17.5 18.0 15.9 13.8 18.5 23.0 26.5 29.8 30.2 25.4 22.8 24.7 22.6 21.3 21.2 22.0 18.7 19.4 20.9 16.4
2025-07-29,2025-08-31,7855: 17.1 18.4 19.8 18.8 19.0 16.9 19.2 19.3 20.6 17.2 20.9 21.0 19.8 23.2 25.4 23.0 19.1 19.4 19.5 22.0 23.9 24.9 25.7 24.9 24.4 25.3 23.9 22.6 19.0 16.4 19.6 17.1 18.7 18.5
2025-09-01,2025-09-28,6742: 16.1 17.7 19.0 14.8 15.0 15.1 13.0 17.3 18.9 17.0 16.8 15.5 14.7 14.3 17.1 16.8 15.5 14.0 15.1 13.3 10.3 11.4 16.0 14.1 14.6 14.1 16.9 17.1
2025-09-29,2025-11-01,11073: 16.7 13.0 11.8 13.0 10.0 12.2 12.3 13.6 15.0 12.6 16.7 17.3 17.3 17.0 13.0 10.3 11.7 10.7 6.7 6.0 4.0 6.6 4.4 6.9 9.8 9.3 9.3 7.4 10.9 8.0 11.2 7.1 3.2 1.9
2025-11-02,2025-11-27,9542: 6.3 4.1 3.8 4.3 9.4 7.7 8.5 9.3 11.6 9.9 9.6 6.9 12.6 7.7 8.0 6.9 7.3 5.9 5.1 7.7 9.4 8.3 7.3 7.4 6.8 7.5
2025-11-28,2025-12-29,12989: 6.7 2.8 -0.8 3.1 7.5 11.0 10.4 9.2 7.9 3.2 2.9 1.9 4.5 2.5 3.4 4.6 5.2 4.9 5.0 6.8 9.2 5.0 6.3 3.0 6.8 6.1 7.3 11.2 9.7 7.6 6.2 3.7
2025-12-30,2026-01-28,12598: 6.3 4.6 6.9 7.9 7.4 3.5 -0.1 4.2 7.1 7.1 6.8 5.0 5.5 7.5 7.9 5.3 5.4 3.6 3.3 0.8 -3.7 -3.9 -1.4 -1.7 1.0 0.4 1.9 1.3 5.1 3.7
2026-01-29,2026-02-26,12713: 4.7 2.5 4.2 1.3 0.4 -0.1 -1.1 -0.8 -4.8 -2.8 0.3 2.3 6.8 3.1 5.0 0.6 4.4 6.4 8.8 10.4 6.5 7.4 5.1 4.7 0.7 0.1 -0.8 1.7 1.7
2026-02-27,2026-03-31,12905: 5.7 0.7 0.7 3.4 1.7 6.6 6.2 7.4 6.6 7.2 7.8 8.6 5.0 1.3 2.7 5.7 5.5 5.6 8.5 9.6 6.8 7.4 7.0 7.4 7.4 8.9 8.7 9.3 9.1 8.5 7.3 8.4 9.6
2026-04-01,2026-05-01,10897: 11.3 10.1 7.6 7.5 10.1 11.0 8.9 7.7 8.9 6.9 6.6 12.2 10.2 9.6 12.0 10.2 8.5 7.8 11.1 8.4 7.5 9.5 10.9 7.1 5.1 4.7 4.8 6.9 8.0 11.2 14.7
2026-05-02,2026-05-31,7249: 15.6 15.8 11.7 14.2 16.5 13.0 12.8 15.6 17.5 16.0 15.3 14.8 12.4 13.7 19.0 15.1 15.4 13.7 17.9 14.0 16.8 17.9 15.8 15.6 16.3 20.5 20.3 22.2 23.3 22.0
2026-06-01,2026-06-29,6756: 20.7 23.9 19.4 17.2 17.5 16.8 20.8 18.1 17.2 17.4 17.0 14.2 18.6 21.0 19.2 20.3 15.6 15.6 16.7 20.3 22.2 20.1 22.4 26.9 26.3 24.0 26.0 22.8 20.7
