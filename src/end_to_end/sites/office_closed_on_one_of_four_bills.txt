2025-10-01,2025-10-30
2024-10-02,2024-11-02,11060: 12.4 17.7 14.5 12.8 13.4 14.2 14.0 18.1 11.4 14.6 15.0 15.1 9.5 11.3 10.4 11.2 14.8 16.4 12.2 13.4 11.2 10.4 10.7 10.2 9.7 5.5 9.0 9.6 8.3 8.6 12.1 14.2
2024-11-03,2024-11-30,13854: 12.5 9.6 10.2 7.7 8.5 7.3 9.5 7.4 4.7 4.0 5.0 6.1 7.4 10.4 8.6 6.5 9.5 6.9 8.1 7.6 5.0 1.0 2.0 -0.9 0.2 1.1 3.5 2.0
2024-12-01,2024-12-30,16080: 1.8 2.0 -1.7 -3.0 -1.5 -1.7 -4.4 1.4 4.7 3.2 4.2 5.4 9.6 7.4 3.7 3.2 2.9 3.8 4.3 3.1 6.8 4.6 5.5 3.6 2.9 0.4 2.7 0.5 1.6 2.1
2024-12-31,2025-01-29,17336: 1.2 0.5 0.9 -1.6 1.9 0.9 2.2 3.2 1.0 -3.2 3.2 3.5 3.4 1.1 1.6 2.4 2.4 2.5 -1.6 0.4 0.4 1.0 1.5 -0.3 -1.7 -0.6 3.5 1.9 1.4 2.4
2025-01-30,2025-02-28,17136: 2.7 3.1 -0.2 1.3 -1.7 -1.2 2.6 0.7 -0.3 1.9 1.1 4.1 6.3 5.6 3.4 4.1 -0.7 1.0 3.8 1.1 0.1 3.3 4.6 2.7 1.8 5.2 5.9 2.6 1.5 0.4
2025-03-01,2025-03-30,14906: -1.1 -2.6 1.4 0.2 2.2 2.6 3.4 4.9 7.0 7.9 11.3 11.2 9.0 4.6 6.5 6.6 4.4 5.4 8.4 7.1 5.3 5.8 5.4 5.2 8.0 8.4 7.4 7.0 10.8 10.7
2025-03-31,2025-05-01,12647: 10.2 7.3 6.9 7.2 6.8 9.1 10.1 7.5 8.6 10.2 11.8 10.1 10.3 12.9 10.1 9.2 10.0 11.3 11.1 12.0 12.1 11.4 10.8 11.6 12.1 11.1 10.5 11.8 11.5 15.7 15.1 14.4
2025-05-02,2025-06-02,10413: 9.9 7.4 7.1 8.9 12.5 11.6 10.7 16.0 13.5 11.4 13.0 14.1 15.3 17.3 19.1 17.9 23.4 21.5 18.6 22.1 22.8 21.4 18.4 19.0 14.3 13.4 16.5 15.4 17.7 18.6 13.6 16.0
2025-06-03,2025-07-02,9185: 17.2 18.5 18.8 18.5 19.1 19.5 21.4 24.9 19.9 24.9 26.3 27.1 24.1 25.8 22.8 19.3 21.7 21.3 20.1 18.9 17.3 18.7 22.7 22.3 17.8 16.2 17.4 23.3 22.6 22.4
2025-07-03,2025-08-02,9308: 21.5 22.2 20.2 23.3 18.7 19.1 16.2 20.0 18.1 20.8 22.6 20.2 17.1 22.4 23.5 27.4 21.9 20.0 20.5 19.3 20.7 22.4 23.3 21.4 17.6 18.1 13.4 18.3 20.5 21.6 18.8
2025-08-03,2025-08-29,7628: 19.9 21.2 19.4 16.5 19.3 20.2 18.6 21.5 15.8 15.8 17.2 15.6 14.9 19.4 21.0 22.3 17.3 17.5 17.7 18.0 17.7 17.8 18.5 16.5 15.7 18.1 19.6
2025-08-30,2025-09-30,10924: 19.0 17.3 18.6 19.2 14.8 13.3 14.5 17.0 14.5 15.8 16.2 16.1 15.2 13.9 16.0 23.7 24.9 22.8 15.8 12.7 12.5 11.7 12.2 11.2 11.6 13.1 14.3 12.9 10.0 12.0 10.9 15.7
2025-10-01,2025-10-30,11836: 12.7 14.4 9.3 7.7 11.8 14.1 11.9 12.4 11.8 13.1 12.8 9.3 11.9 13.4 10.0 8.4 7.4 6.7 7.9 6.0 10.0 11.7 9.0 12.9 11.9 9.8 7.8 9.2 8.8 9.9
2025-10-31,2025-11-29,13342: 9.6 11.2 13.7 12.4 9.8 10.2 11.5 9.8 8.1 7.5 7.1 6.2 7.5 7.3 7.7 9.2 10.3 7.7 5.1 8.6 8.8 7.5 5.2 6.8 7.3 8.4 9.2 10.6 6.1 7.5
2025-11-30,2026-01-01,12481: 9.9 6.3 5.7 7.0 8.8 7.3 8.4 1.7 5.0 1.6 4.2 6.2 6.4 5.3 1.8 0.7 2.8 -1.7 4.9 5.5 2.6 2.8 2.3 5.3 7.1 4.9 6.8 5.5 5.7 4.9 5.9 -0.2 -2.3
2026-01-02,2026-01-31,17186: -0.1 0.2 -1.5 -0.3 0.6 0.4 1.6 -1.4 -0.2 5.3 0.7 3.8 4.8 2.7 6.9 4.5 4.7 3.6 5.1 4.0 -0.3 -4.8 -2.6 1.7 1.8 2.7 2.2 -0.9 -0.3 1.1
2026-02-01,2026-02-27,15232: 2.9 1.3 2.3 1.4 4.9 3.6 6.1 5.3 2.6 4.3 6.1 7.2 5.5 2.8 -0.6 -1.4 -1.3 -0.3 -0.6 0.3 2.7 1.6 2.2 -1.6 8.1 4.8 4.2
