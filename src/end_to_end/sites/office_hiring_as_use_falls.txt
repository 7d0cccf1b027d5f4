2025-10-01,2025-10-30
2023-10-01,2023-11-03,26778: 9.6 9.7 5.9 5.0 9.8 5.9 9.7 11.2 10.9 12.3 13.3 15.2 13.6 11.6 10.2 8.3 9.0 7.8 11.0 6.7 5.4 4.7 1.6 8.3 3.3 4.5 4.8 9.7 5.1 8.5 6.9 7.0 5.9 8.0
2023-11-04,2023-12-03,26108: 11.9 12.3 11.8 10.4 10.2 7.1 8.1 9.2 9.0 3.8 7.4 7.9 10.7 10.2 6.7 10.3 11.4 9.3 9.9 8.4 10.0 9.8 9.7 8.4 4.6 6.2 5.9 5.9 6.5 4.3
2023-12-04,2023-12-31,30033: 2.9 0.5 2.0 0.5 -1.0 -2.6 -2.1 1.8 1.2 -1.6 1.1 1.7 3.7 5.9 4.5 3.4 2.9 0.1 2.1 5.1 4.5 3.1 2.1 0.2 -1.2 -1.3 -2.3 -2.2
2024-01-01,2024-01-31,35303: 1.9 3.0 4.1 2.8 -0.5 0.8 -0.0 2.2 1.0 3.0 0.9 -0.1 -2.5 1.2 3.9 3.5 2.6 0.2 1.1 5.0 3.9 4.5 0.3 1.9 3.2 3.8 0.9 4.6 -0.4 1.7 2.6
2024-02-01,2024-03-03,33965: 4.0 1.7 1.8 2.8 1.0 1.0 2.7 -1.5 0.2 2.3 3.3 0.0 1.4 -0.3 1.8 3.3 3.5 1.6 0.6 3.1 1.1 2.7 4.0 3.1 8.4 7.1 10.7 4.2 -0.9 2.7 4.5 3.7
2024-03-04,2024-04-02,25926: -0.3 -0.7 0.6 1.0 3.5 6.6 7.3 5.8 9.5 12.9 12.0 8.4 3.0 7.7 4.4 4.7 5.0 5.5 4.5 4.3 8.2 5.7 5.9 9.2 7.7 6.8 8.6 10.1 7.7 8.4
2024-04-03,2024-05-03,19358: 4.6 5.0 8.1 11.9 14.7 11.3 11.0 10.4 7.3 5.0 8.3 9.6 9.6 12.7 10.1 11.6 11.6 11.5 12.7 12.9 13.3 13.6 17.5 15.4 16.9 17.1 15.1 16.4 13.6 16.2 13.7
2024-05-04,2024-05-30,13835: 13.3 14.6 11.2 11.0 11.5 13.1 14.6 16.7 13.2 11.6 9.9 14.4 13.2 12.4 11.8 15.0 14.8 13.2 13.4 12.2 13.7 17.5 17.2 16.5 14.8 16.7 20.8
2024-05-31,2024-07-03,15533: 23.1 19.3 18.8 21.1 23.2 24.6 20.4 16.0 17.8 15.0 15.9 14.1 18.0 20.2 21.2 20.8 20.5 19.7 20.6 20.9 21.7 20.2 24.4 23.8 25.8 27.1 23.1 18.6 22.0 20.7 20.9 20.2 20.7 18.1
2024-07-04,2024-07-29,11793: 17.9 19.5 19.6 18.7 21.9 22.4 20.5 21.4 22.8 19.5 17.5 16.9 19.4 18.3 20.3 19.7 20.6 14.8 16.6 14.8 18.5 21.0 23.8 23.1 19.1 17.1
2024-07-30,2024-09-01,14199: 19.2 18.9 22.4 23.9 25.2 22.5 18.6 20.4 21.0 22.4 22.6 24.7 22.6 23.3 20.3 15.1 15.5 20.0 16.2 19.4 17.9 17.4 18.1 18.8 16.7 17.7 19.0 20.7 18.4 21.8 25.0 28.2 22.2 21.3
2024-09-02,2024-09-30,14636: 21.1 17.7 16.8 16.2 12.3 10.8 14.8 17.8 16.9 17.0 18.4 17.1 13.6 18.5 16.6 16.4 17.6 16.9 17.8 15.8 11.4 13.7 13.0 14.7 13.2 10.3 13.1 14.1 14.5
2024-10-01,2024-11-02,19404: 12.6 9.9 9.3 12.4 12.6 10.3 11.9 12.8 15.4 16.5 14.5 12.5 11.9 11.2 14.4 16.9 18.0 16.6 14.2 15.0 12.8 12.4 8.0 7.5 11.2 8.4 5.3 6.0 10.5 13.1 10.9 9.0 8.5
2024-11-03,2024-11-29,22215: 8.4 7.0 4.6 6.7 9.8 8.0 6.7 9.2 6.4 10.0 12.5 11.8 11.6 9.3 5.3 2.4 2.2 1.3 3.0 3.9 5.0 4.1 0.6 -1.7 -0.8 -0.4 2.3
2024-11-30,2024-12-29,31889: 5.8 3.5 3.5 3.8 1.7 1.1 3.7 -0.1 -0.2 -1.8 3.0 4.2 4.9 5.1 4.9 4.8 0.6 1.6 3.1 -0.4 2.1 3.5 -0.3 -0.7 -0.7 -1.2 0.5 -2.0 -1.4 -0.1
2024-12-30,2025-01-31,34846: 4.2 4.1 7.5 2.2 -0.2 2.1 -0.9 -1.8 2.4 1.5 0.0 4.5 0.5 0.9 0.9 0.8 1.3 -2.0 -3.8 -2.2 -2.7 -1.2 -1.1 -0.6 -3.3 -2.0 -3.7 -1.3 3.9 1.9 4.3 6.3 4.3
2025-02-01,2025-03-03,33162: 3.5 3.8 -1.8 -2.0 -2.9 2.4 1.8 0.7 2.9 0.3 3.9 1.8 1.8 -0.1 2.4 -2.4 0.6 -0.6 0.5 -1.4 0.4 1.6 3.3 4.0 5.2 6.8 5.0 2.0 -0.3 2.5 2.1
2025-03-04,2025-04-03,24002: 1.6 3.2 6.4 3.7 2.6 4.8 1.9 2.3 3.2 4.0 5.4 9.2 9.7 10.5 9.7 10.0 10.0 10.9 9.9 9.4 9.7 9.8 8.3 8.1 10.3 9.9 6.4 8.8 10.8 10.8 9.7
2025-04-04,2025-05-02,19730: 9.6 10.4 8.7 9.1 7.7 6.9 8.3 9.3 9.3 7.9 9.2 7.3 10.0 9.6 10.0 12.2 13.2 9.9 9.9 11.4 9.2 4.9 7.0 8.6 10.8 11.7 12.4 13.3 16.4
2025-05-03,2025-06-01,15028: 17.4 22.0 15.7 15.8 19.9 15.7 17.2 16.9 12.2 9.8 13.0 14.7 15.6 14.8 13.6 15.6 13.7 9.9 13.5 17.7 17.0 12.8 9.4 10.1 10.8 14.5 16.0 20.3 17.8 18.1
2025-06-02,2025-06-30,12301: 21.2 19.8 17.2 16.3 17.1 17.5 17.4 14.2 16.4 16.8 16.6 17.8 22.5 18.8 15.5 18.4 17.1 20.8 18.4 17.8 20.3 22.3 22.6 22.9 21.9 20.5 20.0 22.9 23.8
2025-07-01,2025-07-30,12242: 23.5 20.9 18.5 20.8 20.9 22.4 21.6 19.3 18.9 20.1 17.4 19.1 17.0 18.7 20.7 24.4 25.3 24.4 23.7 24.3 23.0 23.1 21.9 20.1 20.7 22.2 19.1 17.3 15.5 18.5
2025-07-31,2025-08-30,12176: 18.1 19.3 21.2 18.5 19.7 18.6 16.7 17.2 18.0 17.8 17.1 20.1 22.6 23.0 21.9 19.0 17.4 15.7 17.3 19.9 21.8 21.0 19.6 19.8 19.8 20.8 23.4 20.5 24.5 18.1 14.3
2025-08-31,2025-09-30,13176: 10.8 15.6 20.7 16.8 13.3 14.9 9.4 15.9 17.9 16.8 18.1 17.1 19.9 20.8 18.8 20.5 18.8 17.4 16.9 14.7 13.1 14.6 14.6 11.0 11.9 13.7 13.3 15.7 16.4 16.3 15.8
2025-10-01,2025-10-30,15616: 19.6 17.2 15.1 15.5 13.8 15.8 12.1 11.8 9.2 13.4 12.4 14.6 16.8 12.6 11.7 13.1 12.5 11.7 13.2 14.4 11.9 11.1 12.2 12.0 11.7 8.6 12.8 11.3 11.3 10.6
2025-10-31,2025-12-01,22746: 10.4 9.6 10.0 8.6 8.3 7.7 9.4 9.8 7.1 7.3 8.1 5.1 7.2 5.0 1.4 3.7 3.1 6.7 9.5 9.3 5.9 7.4 4.7 4.9 6.6 9.5 8.8 11.7 7.0 3.4 4.7 8.5
2025-12-02,2025-12-31,26765: 5.3 6.6 6.8 7.5 3.9 -2.1 -2.2 -0.8 -0.6 2.8 4.1 1.9 3.8 3.6 2.7 5.5 1.4 4.4 6.6 1.3 1.6 1.9 -0.1 -0.3 -0.9 0.5 0.2 -3.6 1.1 3.7
2026-01-01,2026-01-27,21792: 5.5 7.9 5.7 6.6 10.2 9.0 9.2 8.2 5.0 3.7 8.8 8.9 6.5 4.0 4.8 5.4 5.9 5.9 4.9 4.5 5.5 7.2 7.2 5.8 0.8 -1.3 -2.9
2026-01-28,2026-02-27,24092: -1.0 1.8 3.0 1.3 2.1 1.8 2.1 3.0 8.6 10.1 11.9 12.4 16.0 10.9 5.9 5.8 5.8 5.3 3.6 5.3 8.7 7.9 6.3 8.4 6.6 5.2 5.7 0.4 5.9 5.4 6.4
2026-02-28,2026-03-30,20960: 6.9 7.2 6.2 7.8 12.0 16.2 12.9 10.9 11.4 12.2 9.6 8.1 5.7 8.0 7.8 7.4 3.4 2.2 2.6 1.7 2.8 0.1 1.5 4.2 8.1 11.9 9.0 11.2 15.4 14.1 11.3
2026-03-31,2026-05-02,17334: 12.0 13.3 11.7 11.7 10.1 14.3 13.3 14.0 6.2 6.3 4.9 6.6 6.8 5.6 6.5 9.6 12.3 10.8 13.2 11.3 12.7 10.5 13.3 18.0 15.6 17.4 12.7 11.3 17.7 16.2 16.4 11.9 12.4
2026-05-03,2026-05-29,11221: 15.5 17.4 15.9 12.7 13.6 18.4 12.7 11.0 11.8 12.2 12.6 9.6 13.4 14.2 14.0 15.9 14.3 17.0 16.6 17.3 19.8 20.7 18.1 20.1 16.7 15.8 17.7
2026-05-30,2026-06-30,12845: 17.7 15.1 12.3 13.0 14.0 15.7 18.6 17.7 17.2 19.4 20.2 19.7 20.1 15.0 15.1 12.9 14.1 17.7 14.6 18.2 17.5 17.7 17.4 19.8 18.4 14.4 16.9 17.6 19.8 21.3 18.4 19.5
2026-07-01,2026-07-29,11114: 24.0 23.2 23.2 24.1 21.1 22.7 19.3 21.1 19.8 18.1 24.0 26.6 24.6 22.6 18.7 20.7 21.6 21.4 23.8 23.1 18.4 21.3 22.1 20.0 17.8 20.1 21.5 20.3 19.7
2026-07-30,2026-08-30,12262: 25.1 24.6 20.6 20.2 21.7 22.2 17.4 19.2 17.8 18.1 22.0 21.1 19.3 19.3 18.1 23.1 23.9 24.7 21.7 19.6 20.1 15.1 18.6 16.0 17.1 18.4 16.8 18.2 19.9 23.7 22.9 25.6
2026-08-31,2026-09-30,11708: 22.9 20.3 20.5 19.9 19.8 17.0 17.1 19.7 15.6 18.1 18.5 16.9 17.7 17.3 18.8 17.3 15.0 16.5 17.2 14.1 15.5 15.5 18.8 18.4 20.5 17.7 15.9 15.4 12.8 10.3 10.6
2026-10-01,2026-11-01,18191: 9.8 11.9 8.1 6.7 8.8 9.4 15.1 13.7 11.8 14.6 7.9 5.0 12.9 11.1 11.3 10.8 8.9 9.1 6.7 9.9 11.8 12.8 10.0 5.7 5.9 4.6 6.9 4.1 3.6 5.6 7.6 8.2
