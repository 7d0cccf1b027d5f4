2025-07-25,2025-08-23
2024-07-24,2024-08-26,4506: 21.4 25.8 24.6 21.2 15.7 16.8 15.3 17.4 13.2 13.5 15.0 15.0 13.3 20.2 18.8 15.0 19.0 20.2 19.7 17.4 15.6 15.8 20.4 24.9 19.7 13.9 15.5 11.8 13.8 16.0 18.6 21.2 20.1 21.7
2024-08-27,2024-09-21,6470: 17.1 18.0 15.4 18.1 15.0 19.3 19.4 15.3 18.8 20.1 20.3 20.2 20.4 17.5 17.0 14.4 13.5 18.3 15.5 13.8 13.6 13.2 13.9 14.7 16.4 20.7
2024-09-22,2024-10-23,10890: 18.3 18.5 15.6 18.0 15.2 12.1 10.4 8.2 12.7 17.9 15.1 13.4 13.2 13.3 11.6 14.3 12.9 10.8 13.3 14.9 13.1 13.5 10.7 13.6 12.8 12.6 10.1 7.0 5.6 5.1 4.5 6.5
2024-10-24,2024-11-21,9207: 10.4 6.0 12.1 12.3 15.3 15.2 9.7 10.4 9.4 10.7 10.3 8.2 7.6 8.9 8.2 13.3 9.6 6.1 5.3 8.9 7.1 6.8 5.8 7.7 7.6 5.3 5.3 8.8 13.4
2024-11-22,2024-12-24,12591: 12.4 9.9 7.9 7.2 8.7 6.8 3.7 3.7 6.8 0.6 -0.7 -1.9 -2.9 -0.2 4.1 4.4 5.1 1.4 -1.4 1.5 2.9 3.9 4.2 3.9 7.8 8.4 6.1 6.1 3.8 2.8 -1.5 -2.1 -2.3
2024-12-25,2025-01-24,12176: -5.1 -2.1 1.6 -1.2 -0.9 -0.6 0.3 1.6 -2.7 -3.6 -4.3 -4.1 -0.5 -0.8 -0.7 -0.2 -1.5 -2.2 -1.5 0.5 3.2 -0.6 -1.2 -1.0 -2.0 -0.3 1.8 2.8 -2.4 -2.8 -0.2
2025-01-25,2025-02-23,10824: -0.6 -0.2 1.3 1.6 2.9 4.8 3.5 4.8 2.1 1.9 1.2 2.2 2.6 7.6 6.5 1.7 -1.2 -0.0 0.9 -0.7 -1.6 0.8 2.5 2.4 3.2 3.8 -0.8 -2.3 1.8 3.4
2025-02-24,2025-03-25,12262: 1.2 1.1 4.4 7.6 9.5 8.3 7.4 5.5 8.0 9.2 7.9 8.7 4.0 5.7 9.0 6.7 5.6 2.3 4.3 7.0 10.2 3.7 6.7 7.5 4.6 6.3 3.9 4.3 3.3 4.9
2025-03-26,2025-04-23,7906: 6.8 2.1 3.5 2.9 2.7 5.7 8.2 9.1 7.0 6.1 6.9 11.4 11.6 6.4 9.0 7.4 7.3 9.3 10.0 11.5 8.7 12.5 15.1 15.9 17.0 16.9 14.5 15.0 14.8
2025-04-24,2025-05-22,8770: 14.8 11.3 13.1 12.2 14.8 16.1 15.6 14.0 14.6 18.3 15.5 16.1 17.9 14.2 14.6 14.7 14.8 12.8 9.2 11.9 16.0 18.2 16.2 18.5 17.0 15.6 16.6 17.5 18.5
2025-05-23,2025-06-25,9440: 19.5 16.2 17.5 18.5 14.8 14.6 16.3 12.7 11.9 11.4 8.5 9.7 13.8 15.1 15.3 18.9 23.1 23.1 22.0 24.9 22.2 19.2 17.7 19.0 16.6 18.6 23.1 22.4 22.9 24.2 24.4 18.2 19.2 19.5
2025-06-26,2025-07-24,7295: 17.0 22.1 26.4 24.2 25.9 24.8 24.4 21.9 21.7 19.5 24.1 27.6 23.2 21.5 20.1 19.1 22.7 25.6 23.2 21.0 23.6 22.4 18.8 21.0 20.7 24.1 21.4 20.0 18.6
2025-07-25,2025-08-23,4132: 19.0 19.0 21.3 19.9 19.8 19.3 17.4 19.4 20.3 18.3 17.4 17.4 19.2 14.9 18.8 18.5 15.3 14.5 16.2 15.9 15.5 18.3 16.5 20.1 19.9 21.2 21.5 23.8 24.5 28.0
2025-08-24,2025-09-20,5803: 21.1 16.6 16.9 16.6 18.1 16.9 20.4 15.5 18.1 16.8 19.1 17.4 15.6 14.4 15.8 18.5 13.4 13.4 13.5 12.9 11.9 15.2 18.1 16.8 16.0 15.7 17.3 16.4
2025-09-21,2025-10-24,9987: 17.4 17.3 18.4 17.5 12.5 9.0 12.0 13.5 12.6 11.5 14.0 14.9 15.5 15.9 14.0 15.4 10.1 13.7 13.7 15.1 14.3 11.9 8.7 9.0 9.0 6.8 10.9 7.8 9.9 10.2 8.3 11.4 13.5 10.8
2025-10-25,2025-11-23,9306: 10.2 7.2 11.6 14.2 10.6 12.1 14.3 12.6 10.8 6.6 7.0 5.9 9.3 7.6 2.5 3.6 3.3 -1.7 0.3 0.1 1.6 2.0 0.2 1.7 -1.9 -2.1 -1.1 3.8 7.9 6.8
2025-11-24,2025-12-25,9673: 6.4 6.4 12.0 10.0 9.1 7.8 5.9 6.1 3.7 4.0 5.7 8.9 9.4 12.8 10.7 9.6 5.9 4.7 2.9 1.7 2.8 4.5 6.7 5.8 6.2 4.8 4.1 6.2 6.4 7.4 9.2 8.0
2025-12-26,2026-01-20,8240: 6.4 7.3 4.6 3.9 3.3 4.0 2.3 -2.0 -1.8 -2.4 -1.4 -0.3 -0.3 4.1 6.6 5.5 2.5 5.5 3.0 4.4 2.3 2.7 0.1 -1.3 -0.2 3.8
2026-01-21,2026-02-22,10346: 6.8 7.2 4.3 8.5 4.7 4.2 5.6 8.1 8.2 8.7 5.0 0.0 -1.5 3.1 7.5 5.0 4.9 5.3 0.2 -0.5 1.5 1.3 2.7 4.0 7.2 7.7 7.3 4.2 8.7 8.1 6.8 6.3 5.3
2026-02-23,2026-03-24,10377: 1.8 -0.8 0.3 3.5 2.4 2.3 1.7 1.7 1.9 3.3 5.6 2.1 4.4 6.4 6.0 5.5 8.4 5.9 7.6 7.2 9.6 9.9 10.0 9.5 9.0 11.0 10.0 12.5 8.3 7.8
2026-03-25,2026-04-22,7097: 9.3 6.1 6.9 6.8 3.8 8.2 5.6 5.8 6.7 8.3 7.5 6.5 10.2 10.2 9.0 9.1 12.9 10.5 9.1 10.1 9.1 9.6 9.2 13.7 13.8 15.3 13.3 14.4 13.4
2026-04-23,2026-05-26,9462: 9.7 8.4 10.7 13.3 12.1 9.4 15.2 13.7 11.0 10.9 11.1 9.3 11.5 11.9 12.3 16.0 16.4 15.8 16.0 16.7 17.6 17.5 16.4 16.5 13.2 10.4 9.5 11.4 14.5 16.2 16.8 17.3 14.8 11.5
2026-05-27,2026-06-21,6012: 8.6 11.1 11.3 13.3 16.6 15.6 20.5 21.4 21.1 20.2 18.0 17.4 18.6 18.2 17.6 19.5 17.2 19.2 24.1 20.5 20.1 22.0 19.8 22.6 24.7 20.5
2026-06-22,2026-07-23,7676: 18.1 17.4 24.3 24.2 26.7 24.6 24.0 25.1 22.7 24.1 23.6 23.3 21.3 24.9 21.4 20.8 20.1 21.9 21.6 18.7 20.5 20.7 19.4 23.1 23.1 19.7 18.4 19.7 18.1 19.5 19.9 18.0
2026-07-24,2026-08-21,3390: 18.3 19.8 20.3 16.2 17.8 18.7 21.0 19.1 18.7 23.2 22.2 20.4 21.8 19.8 18.8 18.7 19.2 19.5 21.2 21.6 21.9 21.8 16.0 14.2 13.1 18.3 18.2 18.2 17.1
