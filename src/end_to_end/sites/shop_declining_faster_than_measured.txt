2025-10-01,2025-10-30
2024-10-02,2024-11-01,10138: 11.0 11.3 10.1 13.4 15.2 11.2 9.0 13.0 12.8 14.2 12.8 13.9 11.1 15.2 14.8 10.9 13.8 13.4 12.9 8.3 9.5 10.3 12.6 13.2 11.6 9.9 9.6 13.8 12.0 10.7 10.8
2024-11-02,2024-11-28,8725: 13.0 14.2 14.6 12.4 8.8 10.0 7.2 10.6 9.4 7.1 6.3 5.1 4.8 4.1 4.4 5.9 7.7 5.2 3.7 3.8 4.9 5.7 1.5 6.8 4.7 9.2 5.3
2024-11-29,2024-12-30,10331: 5.0 4.6 9.0 10.7 5.4 0.9 -0.7 -1.0 -0.3 -2.6 -6.6 0.2 -0.4 3.8 5.5 2.1 3.0 4.3 2.9 3.2 2.3 3.6 7.5 4.4 7.7 7.5 7.1 5.8 4.5 -0.1 -1.2 -3.1
2024-12-31,2025-02-01,10356: -3.2 -3.4 -3.4 -2.4 -5.0 2.0 2.8 3.0 4.4 3.6 4.5 5.1 6.1 0.3 3.4 3.6 4.8 5.3 5.2 7.6 5.4 5.8 4.4 4.0 9.0 11.1 9.4 9.5 7.1 1.8 3.4 2.7 0.2
2025-02-02,2025-03-02,9140: -0.7 -3.2 -2.1 1.0 -0.2 -0.4 2.0 4.8 2.1 4.2 2.3 2.7 0.6 5.0 4.8 7.5 10.3 8.9 7.3 7.1 6.2 7.5 8.7 7.1 6.1 8.0 10.2 7.9 4.7
2025-03-03,2025-04-02,10152: 2.4 5.1 6.9 6.8 5.9 7.5 5.9 4.6 7.3 5.3 4.0 6.2 5.9 4.3 5.0 5.4 4.6 6.3 8.4 10.8 7.4 8.1 8.6 4.2 3.9 5.7 3.0 5.9 10.0 7.3 11.4
2025-04-03,2025-05-01,9249: 14.3 15.0 16.0 14.3 12.6 10.5 11.7 15.1 18.3 16.5 14.3 13.5 15.6 16.9 17.0 14.6 15.2 14.6 15.7 13.4 15.1 15.7 11.6 13.6 14.7 13.8 11.0 11.9 10.4
2025-05-02,2025-06-01,10828: 12.6 13.6 13.1 11.4 17.8 15.6 16.5 16.2 16.4 13.1 12.4 11.0 15.5 14.4 13.5 16.8 17.9 20.9 21.4 20.6 18.1 21.7 20.5 18.1 18.0 17.9 21.6 26.4 23.8 24.8 21.6
2025-06-02,2025-07-01,12993: 21.2 21.6 22.4 24.2 25.2 24.8 22.5 24.0 27.0 28.1 21.9 22.4 24.1 23.0 19.2 20.4 19.1 20.8 20.7 16.4 20.8 19.7 16.2 22.3 21.8 21.3 24.8 26.0 25.2 24.5
2025-07-02,2025-08-02,15886: 25.6 21.8 22.3 21.5 19.8 16.3 23.1 22.8 26.6 23.6 24.3 28.0 28.2 25.2 20.0 17.8 20.3 22.8 24.3 24.1 24.4 25.4 24.2 24.7 25.3 22.6 24.6 27.9 31.7 30.3 27.9 23.5
2025-08-03,2025-08-30,12051: 18.3 19.8 19.4 22.7 19.3 20.2 21.7 24.8 24.4 25.6 29.1 25.9 24.9 23.4 23.9 24.5 24.5 19.4 17.0 16.5 18.1 18.2 22.8 24.5 24.9 23.9 23.3 22.5
2025-08-31,2025-09-30,10488: 20.2 22.0 24.0 25.3 23.1 24.2 21.2 17.7 16.7 18.6 15.2 19.9 19.3 20.3 18.9 15.8 15.8 17.6 15.4 16.6 14.7 11.8 11.2 13.9 11.7 14.6 15.1 13.8 14.4 18.9 19.7
2025-10-01,2025-10-30,8862: 17.8 17.4 16.1 15.1 14.2 13.4 17.8 17.4 16.6 13.7 15.0 16.9 13.3 12.8 11.8 14.4 13.8 11.8 10.7 13.6 14.0 13.8 13.7 10.9 9.1 12.1 13.6 11.7 13.4 13.1
2025-10-31,2025-12-01,9626: 10.6 9.1 8.3 7.5 10.8 13.0 9.4 6.9 11.2 14.3 14.4 8.3 11.0 8.1 9.4 6.9 7.8 6.7 7.8 5.7 6.7 4.8 6.1 5.8 11.5 11.8 5.9 6.9 10.2 8.3 6.7 6.2
2025-12-02,2025-12-29,8202: 8.8 8.9 5.0 4.0 5.7 7.8 9.0 3.7 2.6 5.8 5.1 8.6 10.1 8.8 7.5 3.9 5.6 10.5 10.1 12.2 9.4 9.0 8.4 7.2 7.1 6.4 6.4 10.1
2025-12-30,2026-01-29,8958: 9.8 7.5 7.8 10.2 9.7 7.9 9.2 8.1 10.1 9.1 8.8 6.5 7.6 8.2 8.3 7.0 8.5 7.0 4.6 5.0 10.1 6.5 5.1 4.0 5.4 5.2 4.1 3.8 8.4 4.3 5.2
2026-01-30,2026-02-28,8607: 5.3 3.4 3.4 4.3 4.9 5.4 6.2 6.4 3.7 5.6 5.6 4.4 2.1 4.7 7.1 8.0 3.7 8.4 9.8 9.6 5.5 7.6 6.6 7.9 6.9 9.2 12.3 9.5 8.2 10.7
2026-03-01,2026-03-29,8432: 6.0 3.4 6.8 5.5 6.8 2.1 5.3 7.6 9.7 7.6 5.8 6.6 7.3 6.7 4.4 7.6 8.1 8.7 5.8 5.6 6.4 6.7 5.2 4.9 3.1 5.6 10.7 9.4 15.9
2026-03-30,2026-05-02,9775: 17.4 15.3 16.6 13.0 11.4 12.7 13.3 12.0 15.5 16.9 13.8 17.1 16.4 14.5 15.8 13.2 12.7 13.9 13.0 11.5 13.0 10.3 10.9 9.9 9.2 8.1 11.6 9.4 13.1 14.1 12.6 11.2 14.7 16.8
2026-05-03,2026-05-31,8899: 15.5 15.0 14.3 13.1 11.8 13.6 11.2 13.4 13.1 17.3 19.0 19.2 18.7 17.7 17.4 17.3 13.0 15.5 19.1 19.1 23.1 23.6 20.9 17.0 17.6 18.0 21.4 21.7 25.6
2026-06-01,2026-07-02,12635: 23.7 21.1 20.8 18.9 21.3 22.6 21.4 22.4 17.8 21.0 18.8 20.5 20.1 17.9 22.3 25.6 20.8 22.4 19.2 22.6 21.2 22.5 24.1 28.5 26.0 24.5 22.7 23.6 24.5 24.7 27.0 26.8
2026-07-03,2026-08-02,12914: 28.2 25.9 22.4 21.6 26.4 23.8 25.5 22.9 21.0 26.9 24.2 28.5 24.7 21.9 21.0 21.2 20.3 21.0 22.3 22.6 22.9 22.2 21.4 22.6 19.5 22.6 22.3 24.6 22.9 22.3 23.2
2026-08-03,2026-08-29,10448: 20.4 19.2 20.7 21.9 22.2 21.2 22.6 21.1 21.2 22.4 25.4 24.2 21.6 22.7 21.1 19.3 22.8 27.3 26.9 27.4 26.6 24.8 22.9 24.5 17.7 17.4 18.6
2026-08-30,2026-09-29,9467: 19.6 15.6 19.4 18.8 19.4 16.2 18.8 19.3 18.8 20.0 22.0 24.2 25.7 25.4 22.5 18.7 19.7 18.6 21.0 20.6 21.5 17.4 18.5 16.4 16.2 16.5 17.6 17.5 16.2 16.0 14.3
2026-09-30,2026-10-28,7768: 18.3 17.4 14.2 15.2 14.3 13.8 13.3 13.5 11.7 10.9 8.8 9.6 9.5 11.5 10.7 8.2 9.3 10.7 14.4 13.5 14.6 14.9 11.5 10.3 13.4 14.1 13.6 8.2 12.8
