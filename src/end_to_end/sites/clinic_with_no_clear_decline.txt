2025-10-01,2025-10-30
2023-10-01,2023-11-01,16785: 16.3 19.8 20.6 20.2 16.0 13.5 17.8 12.1 10.2 12.3 10.1 8.0 10.6 9.7 10.7 9.5 13.7 13.5 12.8 10.8 9.4 7.2 7.4 4.0 12.0 11.9 13.3 12.9 14.7 12.6 13.4 11.8
2023-11-02,2023-11-29,19130: 11.6 10.0 10.8 10.5 9.9 6.1 6.6 8.7 9.2 10.7 12.7 11.8 14.5 8.6 7.3 1.3 4.4 5.0 8.8 7.0 2.0 5.7 2.5 0.4 1.2 3.6 2.7 3.6
2023-11-30,2024-01-02,29053: 7.5 7.1 6.2 7.3 9.6 6.5 7.0 11.0 12.2 8.1 7.2 6.6 5.7 6.4 8.1 6.8 6.0 3.2 3.0 3.9 3.3 -0.8 -0.7 -5.4 0.2 -0.9 0.1 -0.0 0.8 -0.5 0.9 4.2 0.7 0.3
2024-01-03,2024-02-01,28434: 0.6 2.3 2.5 6.5 5.3 4.6 6.1 3.3 4.9 3.6 5.4 2.2 2.8 -1.3 -1.6 -0.8 0.9 5.2 8.0 3.0 0.7 3.6 3.8 0.0 1.4 -1.1 -2.3 -4.0 -3.0 3.3
2024-02-02,2024-02-29,24318: 2.5 5.4 3.4 7.4 7.0 9.4 11.3 8.1 5.6 6.0 7.6 2.6 1.0 2.8 2.0 7.1 5.9 9.4 7.8 9.3 10.1 8.9 2.8 -1.4 -1.3 1.1 5.0 2.4
2024-03-01,2024-03-30,23986: 0.2 1.8 3.1 3.5 1.7 1.1 4.1 2.1 4.3 6.1 6.1 3.2 8.1 7.6 7.5 6.2 4.1 4.1 5.3 3.8 4.9 8.0 8.7 8.0 10.1 11.3 12.2 9.1 4.8 7.6
2024-03-31,2024-04-29,18473: 7.0 8.0 10.0 10.8 8.3 8.9 7.8 9.2 8.4 10.3 12.3 10.2 12.6 14.8 11.6 13.3 12.7 9.8 9.5 9.6 7.7 10.4 11.7 13.0 11.1 12.2 6.0 5.8 5.6 6.4
2024-04-30,2024-05-30,14842: 3.8 7.7 8.0 13.9 14.7 11.6 11.3 12.7 13.6 11.9 12.2 12.1 14.1 15.1 15.8 14.5 16.7 15.3 13.7 13.6 13.8 14.0 10.6 15.5 17.3 20.2 18.5 19.8 19.6 19.1 22.7
2024-05-31,2024-07-02,13822: 23.2 16.6 18.7 21.0 17.4 17.8 21.5 19.3 20.3 19.7 17.6 15.4 16.5 14.3 16.8 16.0 19.1 18.3 15.0 13.7 15.1 14.8 16.6 19.6 14.7 11.1 15.7 15.8 13.9 18.3 18.5 21.4 22.6
2024-07-03,2024-08-02,12621: 21.0 18.1 15.3 21.1 20.1 19.4 25.3 26.4 29.7 26.7 23.5 21.6 22.8 23.2 23.4 27.7 28.7 24.0 24.0 24.4 21.8 26.6 26.9 28.4 25.0 21.2 22.7 21.7 20.1 20.1 20.7
2024-08-03,2024-08-31,11986: 21.2 21.5 23.0 22.2 24.2 20.9 20.3 17.1 22.3 20.3 19.6 16.9 16.5 14.2 13.3 14.3 18.2 22.0 20.4 20.1 21.9 24.9 23.0 23.9 20.5 15.9 15.6 18.3 17.8
2024-09-01,2024-09-28,11812: 23.4 22.4 21.7 21.5 22.7 17.7 17.9 20.4 15.9 16.7 18.3 21.5 23.4 21.2 24.2 19.2 15.1 18.2 18.8 15.2 17.6 18.7 19.1 16.8 13.3 9.8 10.6 11.3
2024-09-29,2024-10-30,18995: 10.8 10.7 9.9 13.4 11.4 9.7 14.2 17.3 12.9 15.1 12.1 11.1 8.5 3.0 4.4 5.9 8.2 8.4 6.6 5.0 5.8 7.1 9.5 13.1 13.7 15.3 11.7 15.5 17.6 16.2 11.6 15.0
2024-10-31,2024-12-02,27992: 12.7 11.0 10.1 8.8 7.3 7.5 4.6 8.9 8.3 3.9 4.1 6.9 6.3 6.0 0.9 5.6 5.8 1.4 1.6 6.0 6.6 2.8 2.2 3.5 8.5 7.8 8.4 6.5 5.9 3.1 0.4 -1.6 -1.3
2024-12-03,2025-01-01,28161: -0.4 0.7 1.4 3.7 4.6 3.5 3.4 2.3 3.7 3.3 4.3 4.6 6.9 4.2 5.6 2.9 4.2 4.8 -2.5 0.6 1.8 3.2 3.3 1.9 3.6 2.6 -0.7 -1.4 0.1 0.0
2025-01-02,2025-01-30,25372: -0.7 3.6 3.5 3.4 4.1 5.1 4.3 0.4 6.1 2.9 1.1 2.4 1.9 2.8 7.6 8.8 5.5 4.9 3.6 5.7 2.3 -0.1 -3.5 -0.9 0.6 2.4 4.0 0.5 -0.0
2025-01-31,2025-03-01,26926: 3.1 2.6 1.7 2.5 3.5 3.1 5.6 5.5 7.2 4.5 5.4 3.0 -2.4 -0.3 2.4 3.9 3.3 4.4 4.1 5.3 1.4 4.2 2.9 4.8 4.8 3.9 1.6 3.5 5.2 2.8
2025-03-02,2025-03-31,21864: 3.5 4.0 4.8 1.2 1.2 2.7 2.5 5.9 7.6 5.3 7.9 6.7 7.6 9.8 6.2 4.3 4.8 4.7 1.6 4.6 5.6 6.5 7.4 9.0 6.7 7.7 6.8 6.1 4.8 8.5
2025-04-01,2025-04-29,16660: 6.9 7.3 9.7 6.7 6.7 4.5 9.2 10.1 12.3 14.9 16.5 9.2 5.9 9.4 12.5 11.4 10.9 12.9 8.4 13.9 15.8 15.3 11.4 10.0 10.2 13.3 14.0 14.7 13.0
2025-04-30,2025-05-31,13474: 13.4 17.9 15.4 14.4 16.4 18.4 17.2 18.9 14.2 16.5 17.0 18.4 18.6 19.1 17.1 19.8 14.1 15.2 14.2 19.1 15.8 16.4 16.5 18.4 18.0 15.4 15.7 18.8 20.2 17.9 15.1 13.2
2025-06-01,2025-06-30,12727: 16.8 18.1 18.8 19.5 19.3 17.2 16.7 18.8 17.9 17.7 17.6 17.4 19.2 18.9 19.4 16.7 15.9 17.9 16.2 20.2 17.4 17.8 18.5 22.1 22.8 24.3 21.5 19.0 16.9 16.6
2025-07-01,2025-07-29,11944: 23.0 21.5 15.8 15.4 17.6 17.9 20.6 20.1 22.2 22.4 24.4 22.9 24.3 22.3 20.3 23.1 19.5 18.0 22.6 22.5 23.0 22.9 22.3 26.3 24.9 26.9 25.1 22.4 21.4
2025-07-30,2025-08-31,12715: 26.9 25.2 26.2 24.3 21.4 24.4 25.3 24.5 23.7 29.6 27.0 21.7 22.7 16.3 15.3 15.5 18.5 18.9 19.0 16.8 20.4 17.8 17.1 19.9 18.7 18.5 16.5 19.0 20.0 19.7 19.8 19.1 20.0
2025-09-01,2025-09-30,14725: 20.4 21.1 18.8 16.2 12.6 10.2 15.3 19.8 22.0 25.0 18.3 19.5 15.6 12.6 15.0 17.4 15.0 11.6 9.3 10.7 14.0 18.8 18.6 15.2 12.6 13.3 15.0 10.3 12.0 11.1
2025-10-01,2025-10-30,21383: 12.5 11.9 12.5 12.5 11.4 8.3 6.1 8.7 9.5 11.5 10.5 12.2 11.5 8.7 6.3 2.6 5.7 3.4 10.5 9.6 9.7 7.8 4.8 6.2 8.4 4.2 5.6 3.5 5.2 9.4
2025-10-31,2025-11-29,18914: 12.2 16.7 14.9 14.3 11.2 14.3 13.6 12.1 9.6 10.8 6.1 5.0 4.9 6.4 6.9 3.7 6.0 5.2 4.5 5.4 5.0 4.4 4.1 6.1 6.2 6.6 4.9 7.7 7.3 5.1
2025-11-30,2025-12-29,20006: 3.9 -0.4 -0.3 4.0 5.5 6.5 9.6 10.7 7.1 9.3 9.4 6.4 6.3 7.3 4.2 4.3 8.1 8.7 4.4 0.9 3.7 0.8 3.2 0.3 -2.4 1.2 2.8 2.5 3.6 4.6
2025-12-30,2026-01-28,23832: 5.4 6.1 3.6 1.9 1.6 1.0 0.3 3.3 3.4 -0.9 -1.5 -1.3 4.9 4.8 3.1 4.0 -1.4 3.2 2.3 0.4 2.9 1.2 -0.7 2.1 6.6 4.8 4.0 3.5 4.2 2.9
2026-01-29,2026-03-01,22288: 2.3 6.6 5.8 3.6 4.6 1.6 1.5 6.9 8.1 6.8 4.8 3.7 -0.8 0.8 -0.2 3.9 6.1 11.1 10.3 8.2 7.2 4.4 5.9 5.8 5.1 2.5 2.1 2.7 4.3 6.4 2.0 2.6
2026-03-02,2026-03-31,19881: 4.0 3.1 0.4 2.8 1.3 2.6 4.7 3.1 0.9 6.6 3.6 1.9 3.3 5.2 5.5 4.0 6.9 4.5 3.5 6.1 8.8 9.4 10.9 10.8 11.7 9.1 7.3 8.8 10.9 9.3
2026-04-01,2026-04-30,13292: 6.1 8.3 11.7 11.7 15.4 15.2 15.0 17.2 17.6 15.8 14.0 16.7 15.0 12.5 15.4 15.1 12.0 12.8 11.1 13.0 10.6 10.0 12.3 14.1 17.3 15.6 13.7 8.5 7.9 10.2
2026-05-01,2026-05-29,12584: 10.2 13.0 15.7 11.4 11.9 15.6 16.5 16.2 15.2 14.4 12.9 13.4 7.9 12.4 13.4 7.9 10.4 12.5 13.4 15.8 17.7 18.7 14.5 10.6 10.8 14.7 11.4 12.1 12.5
2026-05-30,2026-07-02,11795: 10.6 13.0 14.9 15.0 17.4 17.1 18.0 16.4 15.6 16.5 18.2 17.6 17.6 19.2 17.9 19.2 18.6 16.0 19.5 17.2 17.7 19.3 18.6 20.6 18.4 18.5 21.0 20.3 23.4 20.0 21.1 18.4 15.5 16.5
2026-07-03,2026-07-31,10204: 16.1 13.0 13.3 17.3 18.5 17.2 16.9 20.8 17.9 21.8 20.7 22.1 19.5 18.0 24.2 22.9 20.2 21.6 19.9 18.1 17.1 17.1 21.2 17.5 19.4 16.3 19.0 18.4 20.5
2026-08-01,2026-08-31,10641: 19.3 19.7 19.9 23.1 23.6 24.4 19.7 23.8 25.1 24.8 22.1 21.8 20.0 21.7 19.4 21.7 18.8 18.1 15.7 17.9 17.2 17.9 17.0 15.7 17.4 16.9 15.6 16.0 14.0 12.3 12.4
2026-09-01,2026-10-01,12799: 15.2 23.2 18.7 19.5 19.3 19.2 20.1 21.5 20.4 23.3 23.1 23.9 24.4 20.0 22.5 18.6 18.2 17.0 14.7 14.8 11.6 14.0 14.1 12.8 13.8 14.7 14.3 10.2 12.3 13.4 17.8
2026-10-02,2026-10-29,14063: 12.5 10.7 13.0 16.0 13.3 15.8 13.6 13.4 15.1 12.6 15.3 13.9 16.2 13.9 13.3 12.7 15.3 13.8 13.9 8.8 7.0 10.6 9.9 9.3 4.5 4.8 2.6 3.2
