2025-06-01,2025-06-30
2024-06-02,2024-07-03,19486: 6.2 4.6 5.9 7.0 7.9 9.3 7.4 9.3 7.7 7.0 8.4 8.4 8.4 8.7 3.9 8.4 7.1 9.6 7.2 2.2 4.8 4.6 5.3 2.2 2.1 4.1 2.8 4.4 3.9 4.0 2.7 9.5
2024-07-04,2024-08-02,13878: 9.7 7.7 8.4 6.5 11.7 12.5 11.0 8.8 7.5 8.2 10.0 8.4 9.9 7.7 6.6 6.5 7.7 8.2 9.5 11.3 12.8 12.8 11.7 12.6 10.1 10.9 7.4 8.5 8.4 8.4
2024-08-03,2024-08-31,19425: 9.2 7.0 7.8 6.9 8.0 6.2 8.9 10.1 7.4 7.4 6.9 7.1 4.8 2.0 2.7 3.9 3.0 0.3 6.0 5.4 0.8 -0.9 1.7 1.3 1.1 0.5 0.1 1.1 4.2
2024-09-01,2024-09-30,20910: 1.8 -2.2 0.9 3.0 -1.6 2.0 2.4 -1.0 0.4 7.9 4.6 4.5 6.7 5.3 3.8 6.2 7.4 6.7 3.5 1.4 1.9 5.8 6.3 9.2 5.0 2.5 3.3 4.3 2.9 7.3
2024-10-01,2024-10-31,23306: 4.9 6.1 7.8 11.1 3.0 1.1 -0.9 1.8 1.5 1.4 1.1 0.2 2.7 0.3 0.8 -3.2 -1.4 0.0 -3.5 -3.8 0.6 1.1 1.1 3.3 0.8 1.3 3.2 0.6 0.0 0.5 1.8
2024-11-01,2024-11-29,26347: 3.1 4.0 2.6 5.2 3.2 -1.3 2.2 1.4 -1.0 0.9 -0.1 1.1 2.4 1.6 -2.3 3.2 -2.5 -3.0 -3.4 -5.4 -2.9 -3.0 -4.9 -6.5 -5.8 -5.8 -6.5 -6.9 -10.7
2024-11-30,2024-12-28,33839: -15.4 -14.3 -10.5 -7.4 -4.4 -2.5 -2.8 -7.9 -4.5 -2.8 -3.2 -5.0 -1.5 -2.8 -2.3 -3.9 -6.0 -6.2 -9.4 -7.5 -9.7 -8.7 -7.1 -11.5 -10.2 -8.5 -8.2 -7.5 -9.1
2024-12-29,2025-01-29,36642: -8.4 -2.7 -5.4 -7.5 -4.0 -8.3 -9.4 -12.0 -11.5 -10.8 -12.0 -10.0 -12.8 -11.5 -5.7 1.5 0.5 -3.2 -4.4 -8.5 -6.4 -3.1 -6.3 -9.2 -5.7 -4.0 -5.5 -6.5 -3.5 -5.1 -5.8 -8.5
2025-01-30,2025-03-03,34816: -10.3 -6.5 -10.7 -11.2 -8.9 -7.7 -7.6 -3.0 -1.2 -4.6 -7.8 -7.9 -4.4 -3.6 -2.0 -2.4 -2.9 -1.6 -2.9 -4.4 -6.5 -6.9 -11.9 -12.0 -12.7 -9.9 -6.4 -3.6 -3.3 -3.8 -6.8 -2.9 -1.3
2025-03-04,2025-03-29,24173: -2.6 -3.1 -6.3 -2.8 -2.2 -4.1 -3.9 -7.7 -6.8 -10.5 -5.8 -4.1 -2.8 -6.1 -4.9 -0.9 5.8 4.2 0.8 -2.1 -0.1 3.0 2.2 0.6 -1.8 -5.1
2025-03-30,2025-04-29,24902: -3.3 -5.7 -5.2 -6.8 -6.8 -6.2 -2.7 0.0 -0.5 -1.7 -2.8 0.3 -2.4 0.5 2.5 2.8 -0.8 1.9 0.5 1.6 5.1 4.0 1.6 1.8 4.3 6.3 4.7 1.7 0.1 -1.6 1.9
2025-04-30,2025-05-31,21397: 0.8 2.2 5.8 3.2 2.7 4.3 3.9 4.3 7.2 5.0 2.5 3.2 2.7 2.2 6.8 6.8 3.6 3.8 3.1 -4.7 -0.4 1.1 3.2 2.2 6.9 9.2 5.3 8.8 6.2 3.8 4.6 5.0
2025-06-01,2025-06-30,13975: 7.3 9.2 7.6 8.0 8.2 6.6 9.6 10.3 9.7 9.5 7.7 9.5 13.5 9.5 7.1 5.7 7.3 8.7 4.5 8.6 9.5 6.3 6.2 6.3 8.2 9.0 9.9 13.2 13.4 16.1
2025-07-01,2025-07-29,10756: 11.9 9.0 11.0 10.2 9.7 12.9 11.4 11.5 10.1 5.9 8.6 4.7 6.5 9.3 10.8 16.0 16.8 13.7 7.9 4.5 6.1 9.6 8.8 8.5 7.6 9.7 10.5 10.4 9.9
2025-07-30,2025-08-30,12805: 11.1 12.4 13.7 8.9 9.5 9.2 7.0 6.4 4.1 7.2 5.4 10.7 12.1 14.1 13.5 12.3 10.8 10.9 7.4 8.3 10.9 7.9 5.8 6.6 4.7 4.4 4.1 5.2 5.0 7.4 8.1 10.8
2025-08-31,2025-09-28,15069: 10.1 9.2 8.1 2.4 8.1 5.1 0.4 1.6 0.6 3.8 0.8 2.0 4.2 2.2 1.9 3.1 5.5 10.9 8.7 5.6 6.3 10.8 10.0 5.0 2.3 2.7 0.7 1.0 6.5
2025-09-29,2025-10-31,21602: 1.3 -1.0 2.5 0.4 0.3 1.5 -0.1 -1.0 -0.1 1.6 2.9 1.9 3.6 4.8 5.7 5.4 3.7 3.4 -0.8 -2.5 -3.4 -5.1 -2.5 0.4 -0.5 -0.5 3.2 3.0 3.3 1.9 4.2 2.4 2.2
2025-11-01,2025-11-29,21023: -0.1 -1.5 0.3 1.7 -0.4 -8.0 -9.1 -5.9 -2.8 -4.1 -2.0 3.6 0.2 -4.2 -1.3 -0.3 1.9 1.0 -4.4 -0.9 1.0 -0.8 -1.1 -2.3 0.0 -0.5 -3.4 -2.7 3.5
2025-11-30,2025-12-27,21380: -1.6 -0.3 -3.4 -5.3 -4.4 -3.5 -2.8 -2.4 -1.5 -0.7 -2.0 -3.1 -3.3 -0.0 1.0 -0.7 2.0 -1.9 -2.3 -5.6 -4.4 -4.7 -3.6 -2.6 -4.1 -1.2 -4.7 -5.0
