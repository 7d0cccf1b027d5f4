2025-10-01,2025-10-30
2023-10-03,2023-11-02,14237: 15.1 10.8 8.3 12.1 11.8 13.1 11.6 12.7 9.9 13.9 13.6 9.6 12.6 12.1 11.6 7.0 8.2 9.0 11.3 11.9 10.3 8.6 8.2 12.5 10.7 9.3 9.5 8.1 10.6 10.9 9.7
2023-11-03,2023-11-29,20621: 8.1 9.1 6.2 9.5 8.2 5.9 5.0 3.8 3.4 2.8 3.0 4.5 6.3 3.8 2.3 2.4 3.5 4.3 0.1 5.3 3.3 7.8 3.9 2.0 2.2 2.3 1.2
2023-11-30,2024-01-01,29556: -1.9 -4.7 -5.0 -4.5 -3.2 -5.2 -8.8 -1.8 -2.3 2.0 3.8 0.4 1.4 2.7 1.3 1.5 0.7 1.9 5.8 2.7 6.0 5.8 5.4 4.1 2.8 -1.9 -3.0 -4.9 -3.7 1.0 1.6 -0.7 -1.9
2024-01-02,2024-02-02,25563: 0.4 1.1 1.2 2.6 1.8 2.7 3.2 4.2 -1.7 1.4 1.6 2.8 3.3 3.2 5.6 3.4 3.8 2.4 1.9 6.9 9.1 7.3 7.4 5.0 -0.3 1.3 0.6 -1.9 -6.0 -0.7 1.1 2.3
2024-02-03,2024-03-02,22955: 0.1 -0.8 1.0 3.4 0.5 2.4 0.4 0.7 -1.5 2.8 2.6 5.3 8.0 6.6 5.0 4.9 3.9 5.2 6.4 4.8 3.8 5.6 7.9 5.5 2.4 0.4 -0.4 2.4 2.8
2024-03-03,2024-04-02,19795: 2.4 4.3 3.0 1.8 4.7 2.7 1.4 3.7 3.4 1.8 2.6 2.9 2.2 3.9 6.0 8.3 4.9 5.6 6.1 1.8 1.4 3.2 0.5 3.4 7.5 4.8 8.9 16.6 13.5 11.3 9.5
2024-04-03,2024-05-01,13284: 8.4 6.9 8.3 12.0 15.3 13.7 11.5 10.9 13.0 14.4 14.5 12.0 12.7 12.0 13.1 10.8 12.6 13.2 9.0 11.1 12.2 11.3 8.5 9.4 7.9 13.1 13.0 13.6 16.8
2024-05-02,2024-06-02,10498: 20.8 17.0 16.7 15.6 15.2 11.6 10.6 9.0 13.4 12.1 11.2 14.4 15.6 18.5 19.0 18.2 15.6 19.2 18.0 15.7 15.5 15.5 19.2 24.0 21.4 22.4 19.2 18.2 16.5 17.2 18.8 19.0
2024-08-03,2024-08-30,7946: 18.9 19.4 20.6 23.4 22.9 24.1 27.5 24.2 23.2 21.7 22.2 22.8 22.8 17.7 15.2 14.8 16.4 16.5 21.1 22.8 23.2 22.3 21.6 20.8 21.2 18.7 19.3 20.0
2024-08-31,2024-10-02,12103: 14.6 17.7 16.2 13.7 13.4 15.9 12.8 17.8 17.3 18.4 17.1 14.1 14.1 15.9 13.8 15.0 13.2 10.3 9.6 12.3 10.1 13.0 13.6 12.3 12.9 17.4 18.2 18.7 16.7 12.4 15.0 17.5 17.4
2024-10-03,2024-10-30,13142: 17.4 16.7 15.7 12.6 13.8 15.6 11.9 11.4 10.4 13.0 12.3 10.4 9.2 12.1 12.4 12.2 12.1 9.3 7.4 10.4 11.9 9.9 11.6 11.3 8.1 10.5 7.9 5.1
2024-10-31,2024-11-30,19751: 8.4 10.7 7.1 4.7 9.0 12.0 12.1 6.0 8.6 5.7 7.0 4.4 5.3 4.2 5.3 3.2 4.1 2.1 3.4 3.1 8.7 9.1 3.1 4.1 7.3 5.4 3.7 3.2 6.9 8.3 9.9
2024-12-01,2024-12-29,21442: 6.5 6.5 7.4 7.7 1.9 0.3 3.2 2.3 5.6 7.0 5.6 4.2 0.5 2.2 7.1 6.6 8.7 5.9 5.5 4.8 3.6 3.5 2.8 2.7 6.4 4.3 7.7 7.8 6.3
2024-12-30,2025-01-28,23974: 5.8 4.1 5.4 4.2 6.3 5.2 4.9 2.7 3.7 4.3 4.4 3.1 4.5 3.0 0.6 1.0 6.1 2.5 1.1 0.0 1.3 1.2 0.0 -0.3 4.4 0.2 1.1 -0.7 0.0 4.1
2025-01-29,2025-03-03,28417: 5.5 4.5 3.9 3.9 3.6 0.5 2.1 1.9 0.6 -1.8 0.7 3.1 4.0 -0.3 4.4 5.8 5.5 1.5 3.5 2.6 3.9 2.9 5.2 8.3 5.5 4.3 6.7 4.2 0.3 -0.8 1.3 2.3 0.4 1.5
2025-03-04,2025-04-01,20444: 3.8 5.9 3.8 2.1 2.9 3.6 3.0 0.7 3.9 4.4 5.1 2.2 2.0 2.8 3.1 1.7 1.5 -0.4 2.2 7.3 6.0 12.6 14.3 15.4 14.7 13.0 8.7 8.0 7.3
2025-04-02,2025-05-03,15233: 6.9 11.0 12.8 10.1 13.6 13.2 11.4 12.7 10.2 9.8 11.1 10.2 8.7 10.2 7.6 8.2 7.2 6.5 5.4 8.9 6.7 10.5 11.4 9.9 8.6 12.0 14.2 16.7 13.5 15.4 17.0 18.5
2025-05-04,2025-06-02,9748: 19.1 14.2 14.7 13.3 16.6 17.7 17.6 16.8 15.6 15.1 14.9 10.6 13.0 16.5 16.6 20.5 21.1 18.3 14.5 15.1 15.4 18.9 19.2 23.1 21.4 19.2 15.4 16.7 20.7 19.7
2025-06-03,2025-06-30,8016: 18.6 19.7 15.2 18.4 16.3 18.0 17.6 15.4 19.9 23.2 18.4 20.0 16.8 20.2 18.9 20.1 21.8 26.1 23.7 22.2 20.4 21.4 22.3 22.4 24.7 24.6 24.7 26.2
2025-07-01,2025-07-31,9118: 22.3 20.8 25.2 22.4 23.9 21.2 19.1 24.9 22.2 26.5 22.6 19.9 19.0 19.2 18.2 19.0 20.3 20.6 20.9 20.2 19.5 20.7 17.5 20.7 20.4 22.7 21.0 20.4 21.4 24.1 20.5
2025-08-01,2025-08-29,9028: 22.7 22.7 22.2 20.7 21.7 20.0 19.9 21.0 23.9 22.6 20.0 21.1 19.4 17.6 21.2 25.7 25.3 25.8 25.0 23.2 21.3 22.9 16.1 15.9 17.0 18.4 19.0 19.1 16.6
2025-08-30,2025-09-30,10520: 16.0 13.3 16.4 17.2 16.8 18.2 20.3 22.5 24.2 23.8 21.0 17.2 18.2 17.1 19.6 19.2 20.0 16.0 17.1 15.0 14.8 15.1 16.3 16.1 14.8 14.6 13.0 12.6 16.7 14.0 10.9 7.4
2025-10-01,2025-10-30,15994: 8.6 9.2 10.3 9.1 8.7 6.9 7.8 7.9 10.0 9.2 6.8 7.9 9.3 13.0 12.2 13.2 13.5 10.1 8.9 12.0 12.6 12.1 6.8 11.4 10.0 9.9 10.2 6.1 7.5 5.2
2025-10-31,2025-11-27,14610: 4.9 7.6 4.6 4.0 7.7 4.6 2.3 7.3 10.1 7.4 7.2 7.0 7.2 7.9 10.8 8.3 5.8 8.5 7.3 5.4 9.7 8.5 10.8 8.3 3.7 4.9 3.1 4.4
2025-11-28,2025-12-30,19669: 6.8 5.9 2.5 4.6 3.9 2.8 2.6 1.7 0.9 4.3 4.3 3.1 6.6 6.4 6.5 5.9 5.9 8.5 7.9 7.1 8.4 6.7 7.0 5.1 2.8 3.9 4.7 6.1 8.9 7.0 4.2 5.5 4.6
2025-12-31,2026-01-30,17283: 3.3 1.0 6.5 6.8 3.8 4.8 5.5 4.8 6.1 3.2 3.0 1.8 0.1 4.7 4.9 2.8 6.8 6.2 7.1 9.3 6.9 4.5 8.5 9.2 4.9 2.6 1.5 2.3 1.3 0.8 2.8
2026-01-31,2026-03-03,19730: 3.5 3.2 4.8 5.3 5.7 6.3 3.3 6.2 4.0 4.9 2.3 2.9 1.4 6.6 0.0 -0.6 1.2 -0.7 0.5 5.0 1.4 3.3 1.6 4.0 7.8 7.4 9.9 9.1 4.6 2.9 2.8 6.8
