2025-10-01,2025-10-30
2024-09-29,2024-10-29,21388: 14.6 10.9 14.9 11.6 11.6 12.1 12.8 12.2 13.3 5.0 6.7 7.6 7.6 11.9 9.3 9.4 5.2 7.2 4.4 2.5 9.8 11.2 10.6 10.4 6.7 5.0 6.9 2.6 4.9 1.9 3.9
2024-10-30,2024-11-28,25238: 8.9 6.0 7.4 10.7 8.1 6.5 6.9 5.5 9.1 10.9 13.9 11.2 14.6 10.1 14.1 11.0 7.0 3.5 3.8 2.7 2.5 4.0 6.9 9.2 6.6 9.7 10.0 7.6 1.9 3.9
2024-11-29,2024-12-30,27880: 2.9 1.8 3.1 7.7 8.6 8.7 8.1 5.3 5.8 9.4 4.3 5.5 6.7 5.9 6.5 8.2 11.2 11.2 12.0 9.6 9.0 7.1 6.1 3.6 4.4 6.7 4.7 4.2 4.6 3.6 4.9 4.3
2024-12-31,2025-01-29,42232: 1.0 0.8 1.4 -2.2 0.0 0.1 -4.4 -2.6 -5.8 -4.5 -5.2 -2.8 1.5 0.9 1.9 -2.6 -0.1 2.3 4.0 1.0 2.7 5.6 8.6 6.2 7.7 5.3 4.3 2.2 1.5 2.0
2025-01-30,2025-03-01,43944: 4.3 5.2 -2.2 -1.5 5.9 1.7 2.0 4.2 3.5 5.9 1.9 -0.9 -0.4 -1.3 -2.7 0.1 1.3 1.7 1.0 2.1 2.0 0.6 2.4 3.4 3.5 4.9 2.0 2.1 1.4 5.0 5.7
2025-03-02,2025-04-01,29947: 4.9 2.3 -0.1 1.0 4.2 5.0 3.5 3.7 7.4 8.9 6.0 7.8 9.7 7.1 5.1 11.5 9.6 8.9 7.7 6.4 5.0 9.5 8.6 7.8 5.5 6.8 5.5 6.3 6.1 6.2 6.4
2025-04-02,2025-05-03,17553: 10.3 11.5 11.7 13.5 10.3 11.5 11.0 8.4 9.6 10.5 14.1 15.1 10.2 6.0 7.3 7.9 6.8 5.0 6.5 5.5 5.9 9.6 10.9 9.7 8.1 9.1 14.0 12.6 16.6 13.9 13.3 15.0
2025-05-04,2025-05-30,6619: 14.8 12.4 8.5 6.8 7.0 11.0 13.4 15.1 15.1 14.5 15.2 19.3 20.7 22.4 20.3 20.4 20.5 19.7 22.0 19.5 16.6 15.7 16.0 11.2 11.7 13.5 13.8
2025-05-31,2025-07-03,4413: 14.7 17.6 16.3 16.2 14.7 19.7 19.2 18.0 17.7 17.5 18.2 14.7 13.5 16.4 19.7 17.4 18.3 17.4 13.1 14.5 13.7 17.5 17.8 18.4 15.7 17.4 14.0 16.4 20.7 17.9 20.6 23.7 22.3 24.3
2025-07-04,2025-07-29,2720: 25.6 22.0 21.8 21.2 24.4 22.1 18.0 15.9 18.2 18.4 20.7 17.3 19.6 23.4 21.5 20.6 21.1 20.0 18.5 17.7 18.6 22.1 20.3 20.8 21.6 21.2
2025-07-30,2025-09-02,3794: 21.1 19.0 16.4 14.4 16.6 16.9 19.5 19.2 19.6 23.0 24.0 24.5 26.5 25.0 21.3 19.1 15.9 17.8 17.5 19.2 21.1 18.8 19.4 22.1 21.4 22.7 21.1 18.3 17.9 13.9 16.8 16.1 19.7 16.5 17.2
2025-09-03,2025-09-30,3848: 17.0 16.1 19.5 19.8 16.0 13.0 16.9 19.5 20.4 17.2 18.7 20.3 15.9 14.6 13.6 14.5 17.3 16.9 18.2 18.3 17.0 17.2 14.5 13.2 15.0 16.9 17.2 17.3
2025-10-01,2025-10-30,14887: 20.2 15.1 11.6 13.2 14.9 13.4 14.5 14.9 15.3 17.4 14.4 15.1 14.5 12.0 12.9 9.5 6.6 10.2 7.9 12.5 14.2 11.8 9.3 4.5 6.0 3.4 8.8 5.2 6.6 1.2
2025-10-31,2025-11-28,19891: 6.5 5.8 8.3 10.9 15.1 11.6 12.6 12.3 10.2 10.6 9.4 10.9 10.2 6.3 10.4 12.2 8.1 5.2 6.7 7.1 11.1 8.3 8.8 7.2 5.9 3.9 9.1 9.1 8.8
2025-11-29,2025-12-31,36882: 9.4 8.2 9.4 8.2 8.9 6.2 4.6 2.1 5.6 6.5 6.4 7.2 4.5 4.7 3.4 -0.5 0.3 -0.6 4.0 2.3 1.4 4.3 4.1 1.0 2.3 1.0 5.6 2.6 1.1 -4.4 -3.6 2.7 2.6
2026-01-01,2026-01-30,17080: 3.4 4.4 4.3 5.1 4.5 7.1 4.6 4.9 3.9 2.3 6.2 6.3 5.4 3.8 4.7 6.2 7.8 11.3 12.0 8.9 6.6 6.8 4.7 1.4 2.3 4.2 5.9 6.4 6.0 8.7
2026-03-04,2026-03-31,28838: -2.5 -1.0 -2.3 -0.1 1.2 1.3 2.2 4.4 7.7 5.5 3.4 4.2 1.6 2.5 4.0 5.5 2.0 5.1 3.3 6.0 6.9 9.6 11.1 8.9 8.3 14.2 10.8 12.2
2026-04-01,2026-05-02,18787: 12.2 15.2 12.8 10.1 12.2 9.7 7.8 9.6 9.2 7.1 7.4 7.3 7.7 6.9 9.4 9.0 8.2 11.5 9.3 11.7 13.0 12.0 12.5 9.0 10.6 8.8 8.1 10.1 9.3 10.8 12.5 15.1
2026-05-03,2026-06-01,5799: 17.0 15.6 16.4 12.3 10.2 12.1 15.8 13.1 9.8 10.6 10.3 13.0 17.8 17.1 17.1 17.8 16.3 15.6 17.6 17.2 20.6 18.2 19.9 15.4 18.0 20.7 20.1 20.3 20.5 18.1
2026-06-02,2026-07-02,4286: 13.9 12.7 12.8 12.5 15.8 12.0 15.2 17.8 23.1 20.8 21.3 24.0 24.7 21.0 19.8 17.2 18.1 20.2 23.1 23.4 24.4 25.5 22.1 23.0 24.4 22.8 20.0 20.5 20.8 22.3 17.8
2026-07-03,2026-07-31,2977: 21.8 20.4 23.8 24.0 20.9 22.4 24.1 24.7 19.8 19.6 17.0 16.6 17.7 17.2 20.8 21.3 22.0 22.6 20.9 23.4 20.3 18.4 20.1 20.0 19.4 19.5 18.7 17.3 19.5
2026-08-01,2026-08-28,2898: 14.7 17.3 17.1 19.7 22.6 20.6 23.5 25.0 20.1 24.1 20.3 17.2 20.1 18.5 19.4 19.4 17.2 21.4 24.1 22.9 25.3 23.4 22.7 20.9 17.4 17.0 15.4 17.3
2026-08-29,2026-09-27,5188: 16.3 12.2 10.8 14.5 12.6 12.9 18.9 20.1 19.7 20.1 14.7 11.4 15.8 18.4 19.8 20.2 19.7 18.8 18.2 15.3 16.9 15.9 18.9 20.3 19.6 16.0 15.3 16.1 15.0 12.6
2026-09-28,2026-10-30,11284: 15.9 14.9 12.2 12.4 7.7 11.5 12.9 9.9 12.3 15.0 15.6 16.1 18.3 16.9 18.5 16.0 13.1 11.8 9.3 10.7 9.2 10.4 11.1 14.5 17.1 13.8 12.3 11.2 9.4 13.4 15.0 12.8 8.7
