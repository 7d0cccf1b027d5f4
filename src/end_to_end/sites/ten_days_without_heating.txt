2025-06-01,2025-06-30
2024-06-02,2024-07-01,16506: 4.0 5.9 6.5 2.4 3.1 5.5 2.2 5.1 7.3 5.6 5.2 6.6 11.9 9.2 7.2 4.0 5.8 6.7 3.3 1.9 8.8 8.8 7.0 8.5 10.6 9.7 13.9 16.3 14.3 14.7
2024-07-02,2024-07-31,15349: 17.3 19.4 10.9 13.3 11.3 12.0 9.7 9.0 5.9 5.2 6.2 6.9 6.6 5.8 2.6 5.8 7.5 7.1 10.8 12.2 8.1 9.8 5.5 1.3 8.1 2.8 7.0 5.9 5.7 7.3
2024-08-01,2024-09-01,18174: 5.6 6.0 8.7 5.5 6.3 6.5 8.3 3.9 2.3 -1.6 -0.9 3.5 8.4 7.8 7.7 9.4 12.0 11.2 9.1 6.8 2.8 4.5 9.5 9.5 9.8 10.3 4.9 4.7 2.9 2.5 1.4 -1.0
2024-09-02,2024-09-29,17060: 1.0 4.2 1.1 2.0 1.9 4.3 6.6 9.3 10.3 8.9 9.7 11.4 9.3 4.7 6.2 6.7 5.3 9.9 11.8 8.1 4.8 3.6 1.3 0.6 0.5 2.4 4.3 4.6
2024-09-30,2024-10-31,24103: 7.1 8.4 10.6 8.4 4.6 3.8 0.8 -0.8 -3.0 1.0 -0.1 1.1 4.3 2.0 -0.4 -4.8 2.5 5.6 3.1 -0.9 -0.3 0.2 0.8 0.6 3.4 5.9 3.2 1.5 0.1 0.1 -0.8 -0.1
2024-11-01,2024-12-01,28014: 3.1 3.1 -0.3 -3.2 -8.0 -8.7 -6.4 -5.6 -1.8 -3.6 2.0 -0.2 -2.0 -1.6 -1.5 -2.1 -1.5 -0.9 -1.2 -3.1 -4.5 -5.3 -6.6 -7.4 -5.3 -7.8 -5.7 -5.5 -3.0 -1.6 -0.2
2024-12-02,2025-01-01,32489: 0.7 -1.5 -2.1 -3.2 -5.9 -3.8 -4.4 -8.7 -5.8 -3.7 -1.8 -0.7 1.9 1.8 -3.1 -2.9 -4.4 -5.7 -3.5 -5.9 -9.6 -8.4 -12.7 -8.9 -7.4 -7.1 -9.4 -11.2 -10.0 -9.8 -8.3
2025-01-02,2025-01-30,31569: -9.2 -9.6 -9.0 -5.1 -6.6 -5.2 -6.2 -7.8 -8.3 -6.7 -7.6 -4.1 -3.4 -3.2 -6.3 -5.2 -7.3 -6.1 -8.9 -4.4 -7.0 -5.8 -6.8 -3.8 -8.2 -11.9 -7.8 -8.9 -8.1
2025-01-31,2025-03-03,33464: -9.3 -9.4 -5.8 -7.3 -4.6 -3.5 -4.3 -3.3 -2.0 -1.5 -1.3 -1.3 -2.8 -7.9 -7.0 -4.0 -4.6 -5.5 -8.6 -7.4 -7.2 -9.9 -10.9 -8.4 -9.6 -9.4 -5.8 -4.5 -7.5 -6.9 -6.4 -6.7
2025-03-04,2025-03-31,25688: -5.5 -5.9 -8.3 -5.9 -1.9 -0.2 -2.0 -4.0 -0.1 -3.7 -2.7 -4.6 -1.6 -2.1 -0.7 0.5 -2.1 -1.7 -3.0 -4.5 -2.6 -3.0 -0.4 -1.2 -5.6 -7.4 -2.3 1.3
2025-04-01,2025-05-02,22666: -2.4 1.0 3.5 2.3 0.2 -0.3 -0.9 -0.3 1.0 1.2 3.9 5.7 3.8 6.8 2.1 3.2 2.9 1.6 3.6 3.6 -0.3 -0.6 4.0 5.2 6.9 7.0 9.1 7.3 7.3 5.7 0.9 0.7
2025-05-03,2025-05-31,18558: 1.9 0.8 3.7 2.1 2.5 1.8 3.3 0.5 -1.2 -0.4 0.7 4.4 5.0 5.7 6.7 5.6 7.7 5.4 5.8 3.8 4.9 5.8 4.3 8.2 10.5 9.9 9.1 9.1 7.8
2025-06-01,2025-06-30,18771: 7.3 4.6 3.0 4.0 2.0 2.0 5.1 1.5 2.7 6.1 8.7 11.0 8.2 6.1 5.6 3.1 -0.7 -1.0 0.2 3.2 5.5 7.6 7.5 5.4 5.4 8.9 7.6 8.4 9.7 6.2
2025-07-01,2025-07-29,11030: 7.8 7.9 8.2 6.9 8.2 10.1 11.2 14.9 11.0 10.7 14.0 13.0 14.6 17.2 16.7 16.9 11.1 6.7 13.3 11.4 8.8 6.2 8.1 8.1 6.9 3.8 1.1 2.6 3.5
2025-07-30,2025-08-28,11036: 8.0 6.3 11.5 10.1 6.1 7.9 8.8 13.7 13.1 8.8 9.3 7.7 11.7 13.4 11.7 9.2 9.5 10.4 15.3 13.6 12.5 10.8 10.7 12.4 11.7 8.9 8.0 6.8 13.5 9.7
2025-08-29,2025-10-01,17560: 8.7 10.0 11.7 10.3 10.3 7.9 5.7 5.1 5.8 6.4 2.8 6.2 4.2 8.9 8.5 8.1 2.0 3.8 5.7 2.9 0.4 3.5 5.0 10.0 6.9 9.2 7.0 3.6 0.0 1.4 1.4 -2.8 -1.9 0.1
2025-10-02,2025-10-31,22484: -3.1 -2.2 -0.1 -2.4 0.4 2.8 1.3 0.3 -1.0 -1.2 -2.6 -1.4 -0.1 -4.0 -0.9 0.3 3.2 -3.7 -5.3 -6.6 -3.5 -3.8 -4.4 -3.9 1.5 4.3 2.0 1.1 -5.1 -3.9
2025-11-01,2025-11-29,20143: -7.7 -6.3 -4.6 -5.8 -2.3 -0.4 -3.0 -1.8 1.1 1.4 -2.1 1.0 2.0 -1.0 -3.0 -3.2 2.4 2.5 5.9 4.6 5.4 4.6 4.4 3.3 0.3 -0.5 -5.2 -8.4 -6.2
2025-11-30,2025-12-28,24337: -1.3 -1.8 1.2 0.3 1.3 -2.7 -2.9 -3.2 -5.2 -3.8 -5.6 -3.2 -2.9 -0.7 -3.7 -6.1 -3.2 -3.6 -2.9 -4.1 -8.9 -4.8 -6.0 -5.8 -4.0 -6.0 -7.1 -5.8 -3.2
