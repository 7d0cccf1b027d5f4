2025-10-01,2025-10-30
2023-10-01,2023-11-03,45105: 2.4 -1.3 -0.8 2.6 1.4 -0.3 3.0 2.9 -3.0 0.3 -0.5 4.2 0.6 3.1 4.1 2.6 -0.0 -0.3 -5.0 -1.1 -1.4 1.3 0.0 0.8 -0.6 -2.2 3.7 -3.2 -2.9 -6.1 -2.3 -6.0 -4.6 -6.8
2023-11-04,2023-11-29,39361: -2.9 -5.5 -5.0 -5.5 -5.5 -5.9 -3.2 0.1 -3.7 -1.4 -4.2 -4.0 -2.6 -5.8 -8.5 -9.1 -7.2 -5.4 -4.1 -4.5 -2.6 -5.0 -7.1 -5.8 -4.9 -7.1
2023-11-30,2024-01-01,55354: -8.8 -8.6 -10.3 -6.0 -10.7 -7.3 -8.4 -5.6 -3.5 -3.3 0.4 -4.2 -5.2 -11.1 -12.0 -14.4 -10.6 -10.1 -9.7 -13.2 -12.9 -13.2 -9.4 -8.3 -11.5 -12.2 -11.8 -8.7 -7.4 -5.0 -10.5 -5.1 -5.4
2024-01-02,2024-01-29,46389: -4.8 -6.2 -9.1 -9.8 -5.9 -6.4 -5.8 -6.2 -5.9 -4.0 -6.8 -8.8 -10.7 -11.2 -13.3 -10.9 -9.4 -11.7 -7.9 -8.6 -7.4 -8.9 -15.2 -11.3 -11.4 -9.4 -9.7 -10.2
2024-01-30,2024-03-02,53970: -12.5 -10.8 -14.2 -10.9 -7.4 -8.5 -9.6 -11.8 -11.6 -10.9 -12.2 -14.8 -14.3 -14.7 -13.0 -12.9 -11.4 -9.9 -8.7 -8.2 -6.7 -8.0 -6.5 -4.6 -3.7 -2.8 -2.6 -6.4 -5.8 -1.6 -7.3 -6.3 -3.9
2024-03-03,2024-04-02,44778: -3.3 -4.0 -2.5 -2.0 -1.0 -4.3 -10.0 -8.6 -9.7 -6.9 -3.4 -3.7 -5.6 -4.4 -2.2 0.7 0.1 -3.9 -2.5 -1.2 -2.2 -1.7 -4.3 -2.2 1.1 -2.4 -6.2 -6.0 -5.8 -5.0 -3.1
2024-04-03,2024-05-02,39134: -4.5 -4.2 -4.8 -1.6 -1.6 0.4 1.2 1.6 4.4 1.6 0.4 -2.3 -5.0 -5.3 -4.6 -1.1 -5.6 0.9 1.6 2.3 4.2 5.3 4.9 3.6 0.4 -0.0 2.7 2.0 1.4 4.4
2024-05-03,2024-06-02,34246: 7.0 7.6 6.8 5.5 4.7 0.9 3.9 4.3 2.9 4.0 1.3 3.5 6.0 5.1 3.9 5.6 3.6 8.1 6.5 2.4 2.4 0.2 0.9 2.0 4.7 5.1 6.0 7.4 2.4 3.6 2.7
2024-06-03,2024-06-30,25947: 5.5 4.9 8.4 6.6 7.4 8.4 4.6 9.1 6.0 4.7 6.2 7.5 9.2 9.7 11.4 11.0 9.5 9.4 8.3 6.8 6.6 8.2 14.2 14.2 13.1 12.8 9.0 10.7
2024-07-01,2024-07-29,24683: 7.3 5.5 8.0 9.4 10.3 8.1 8.1 13.1 12.1 11.0 14.3 13.3 10.7 12.4 12.3 10.9 10.9 8.7 5.9 6.9 8.4 10.0 12.7 15.3 12.5 15.0 14.9 10.8 11.6
2024-07-30,2024-09-01,31736: 10.4 6.4 8.7 6.2 5.9 4.5 12.1 9.0 9.6 11.3 10.0 9.6 10.5 8.8 9.4 5.9 4.6 6.6 7.2 9.9 9.1 8.8 9.3 7.8 4.0 5.5 11.7 8.0 11.2 10.5 6.9 5.6 10.1 14.0
2024-09-02,2024-09-28,28875: 14.6 14.4 13.4 12.2 12.1 14.2 8.7 10.7 7.9 7.5 8.8 5.6 0.4 1.3 0.5 -1.0 -1.6 -3.2 -5.8 -1.9 4.8 4.7 1.2 0.1 3.0 3.4 1.9
2024-09-29,2024-11-01,43046: 3.9 5.3 7.4 5.0 4.3 5.8 6.7 3.0 2.4 3.4 4.6 6.8 3.7 3.3 -0.1 -2.4 0.3 -3.0 0.7 -6.5 -6.6 -5.8 -4.5 -3.5 -1.8 -1.8 -2.6 3.3 0.8 -4.3 -7.5 -6.4 -6.1 -4.1
2024-11-02,2024-12-01,44823: 0.6 -2.2 -6.4 -2.6 -5.7 -4.0 -5.5 -4.9 -7.2 -5.2 -2.3 -4.8 -5.2 -3.0 -8.8 -9.8 -11.3 -10.1 -3.0 -2.7 -3.6 -2.7 -3.2 -3.0 -3.5 -2.6 -3.7 -8.8 -12.4 -9.4
2024-12-02,2025-01-01,49857: -9.8 -10.1 -8.8 -7.3 -3.0 -3.4 -0.9 -2.6 -4.6 -6.0 -6.9 -8.3 -5.2 -6.7 -10.5 -8.1 -7.4 -7.0 -9.8 -11.3 -14.0 -13.1 -10.9 -10.9 -12.4 -13.5 -12.8 -12.2 -14.3 -9.2 -6.1
2025-01-02,2025-01-28,46034: -5.3 -9.0 -11.9 -11.5 -14.6 -11.6 -6.4 -9.6 -11.3 -7.7 -9.7 -6.4 -7.7 -11.5 -10.0 -9.2 -6.9 -9.1 -11.9 -9.4 -9.9 -14.2 -17.1 -16.7 -20.1 -11.1 -8.0
2025-01-29,2025-03-02,50064: -2.8 -1.4 -3.4 -3.1 -1.9 -5.6 -5.7 -6.4 -6.5 -7.3 -8.2 -5.1 -8.4 -11.4 -8.9 -9.7 -7.1 -7.6 -6.6 -8.9 -8.9 -6.3 -5.2 -5.3 -5.8 -7.7 -7.2 -7.7 -8.9 -5.9 -4.6 -5.7 -4.3
2025-03-03,2025-04-01,46322: -5.4 -2.7 -2.5 -1.0 -4.4 -7.7 -6.7 -4.8 -4.6 -5.6 -13.0 -12.7 -11.2 -9.6 -10.4 -10.8 -7.5 -6.8 -3.1 -3.8 -5.6 -6.4 -6.7 -8.1 -10.4 -6.7 -7.3 -1.4 -4.1 -3.7
2025-04-02,2025-04-30,35957: -3.8 -7.8 -8.7 -8.1 -5.1 -4.6 -1.4 -2.2 0.1 3.0 3.7 0.9 -0.3 1.7 2.3 2.6 1.5 0.4 0.7 2.6 7.0 2.9 6.2 5.9 8.2 6.8 4.3 1.3 -1.9
2025-05-01,2025-06-02,37614: -3.7 -0.6 -0.1 3.8 4.3 5.4 5.0 7.0 6.0 -0.6 1.0 3.7 1.8 2.0 1.2 2.8 2.3 3.2 4.0 5.3 5.6 5.6 1.1 3.1 5.1 3.9 5.1 6.7 8.1 4.9 5.6 5.5 2.6
2025-06-03,2025-06-29,25136: 2.4 3.2 7.3 8.9 8.4 8.6 5.8 5.8 10.1 13.2 12.2 8.8 9.6 11.7 12.0 12.4 11.9 9.7 7.6 8.7 8.6 10.5 9.1 7.9 5.1 4.3 6.9
2025-06-30,2025-07-31,29187: 4.0 1.2 6.1 5.6 3.5 4.5 1.3 2.8 6.5 8.2 4.2 2.2 5.7 7.6 9.0 9.7 10.5 12.6 14.8 14.2 15.2 12.3 10.6 10.4 9.8 10.9 13.8 13.3 15.2 11.3 12.8 10.4
2025-08-01,2025-08-29,25623: 8.5 8.0 10.1 10.4 9.6 9.3 12.9 11.7 13.1 14.4 15.0 16.7 16.8 12.9 11.7 13.1 10.5 6.3 9.9 8.3 8.4 9.4 6.6 3.0 3.0 2.1 2.4 10.0 10.4
2025-08-30,2025-09-30,32873: 9.3 7.2 8.4 7.0 7.6 9.0 9.0 9.1 5.6 4.1 5.7 5.2 9.0 7.7 7.0 7.9 8.4 6.8 2.4 1.0 1.0 1.6 4.8 2.2 5.4 1.6 5.3 7.3 7.5 6.8 5.9 0.7
2025-10-01,2025-10-30,35825: 1.4 4.6 0.3 6.6 5.8 2.6 1.3 4.1 1.9 3.8 4.6 3.8 3.0 3.4 5.3 6.2 7.2 3.8 4.8 -2.4 -3.3 -5.7 -4.0 -2.3 -4.8 -5.1 -1.6 -4.7 -2.9 1.5
2025-10-31,2025-11-27,40842: 0.3 1.6 -1.0 -0.9 -2.8 -2.0 0.2 0.6 -1.4 -4.0 -3.1 -2.0 -3.2 -4.2 -4.0 -0.7 -6.7 -6.2 -5.4 -7.2 -6.8 -5.5 -5.9 -7.5 -8.5 -9.5 -9.3 -12.0
2025-11-28,2025-12-28,49806: -6.7 -7.1 -8.4 -9.7 -7.4 -9.3 -6.4 -6.3 -5.7 -9.0 -6.4 -6.5 -10.9 -6.8 -4.4 -6.2 -8.7 -9.9 -10.1 -8.8 -9.4 -8.3 -7.1 -13.1 -11.3 -9.8 -12.0 -9.1 -6.4 -6.2 -7.3
2025-12-29,2026-01-31,50619: -6.4 -6.7 -6.8 -7.0 -7.4 -5.8 -5.8 -9.5 -6.8 -10.1 -12.5 -8.6 -9.6 -9.0 -4.4 0.2 -1.4 -5.3 -3.4 -2.0 -1.7 -4.3 -3.7 -5.7 -7.9 -7.1 -9.8 -5.1 -5.0 -1.8 -1.5 -4.1 -5.9 -6.1
2026-02-01,2026-02-27,41162: -5.4 -5.0 -5.0 -5.6 -7.2 -8.1 -9.1 -6.2 -6.5 -6.1 -6.6 -6.3 -4.3 -2.0 -2.6 -0.7 -4.1 -6.7 -10.5 -9.7 -15.9 -13.6 -12.7 -9.6 -11.8 -8.6 -7.4
2026-02-28,2026-04-01,0: -10.4 -12.2 -9.1 -10.3 -8.8 -9.8 -10.0 -6.7 -3.8 -4.5 -5.9 -5.7 -1.8 -0.1 -2.5 -0.9 -4.2 -2.4 -7.3 -5.6 -8.0 -6.0 -6.0 -5.0 -8.0 -9.2 -3.6 -3.5 -4.0 -4.9 -5.5 -3.7 -3.8
2026-04-02,2026-04-29,35899: -3.4 -1.9 -0.5 -3.4 -1.2 -0.6 -1.2 0.1 -2.5 -0.3 -1.0 -2.7 -1.8 -3.9 -2.6 -3.2 -3.1 -0.5 3.1 2.2 -1.1 -1.6 -0.4 -2.6 -1.4 2.0 4.8 5.5
