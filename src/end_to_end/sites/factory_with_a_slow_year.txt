2025-10-01,2025-10-30
2024-10-03,2024-10-31,58758: 11.5 8.5 10.6 15.1 16.3 17.5 16.9 12.7 15.8 16.7 16.2 16.2 13.9 16.4 13.4 11.1 8.7 7.6 8.7 10.7 9.0 8.3 7.7 5.1 4.5 8.7 6.6 7.5 8.5
2024-11-01,2024-12-02,69383: 8.3 7.5 3.8 5.6 6.1 5.2 7.8 10.6 8.1 5.6 2.4 5.1 6.0 5.9 7.1 9.6 3.2 8.0 5.0 5.5 3.2 4.7 2.3 0.6 1.0 1.8 2.6 4.6 4.1 5.1 2.3 1.1
2024-12-03,2024-12-28,56667: 0.9 5.2 1.6 2.0 0.9 0.7 1.5 -1.0 -1.2 2.9 9.9 7.2 3.6 0.8 -0.2 2.0 -0.1 -1.4 3.5 0.9 -0.5 1.4 0.7 0.0 2.0 7.4
2024-12-29,2025-01-29,84511: 4.8 -0.1 -2.7 -2.4 1.6 2.7 -0.0 -0.4 -3.8 -2.4 -0.4 1.9 -1.2 1.4 -1.5 -1.8 -0.8 0.5 -2.3 0.9 4.0 -0.2 3.6 -2.6 -2.9 -1.7 -0.4 0.4 0.8 -0.2 1.0 3.0
2025-01-30,2025-02-27,71432: 1.3 -2.4 -2.0 -1.0 -1.0 -0.6 3.5 2.7 6.7 4.6 1.5 0.8 0.1 -1.3 -0.3 -1.4 -1.0 -1.0 -0.1 -4.4 -3.0 0.1 0.6 3.3 8.3 10.1 5.5 7.0 6.5
2025-02-28,2025-04-02,85181: 5.0 2.2 1.0 -2.3 -2.6 -1.9 -1.2 -0.6 -4.3 -3.1 -3.8 -0.8 -0.0 1.2 5.1 4.7 5.5 7.0 0.8 -1.2 -0.0 0.7 2.5 5.0 3.2 6.2 7.1 5.5 4.8 4.4 5.9 6.1 6.8 6.0
2025-04-03,2025-05-01,38716: 5.3 4.3 3.0 6.6 5.6 5.9 7.2 11.3 13.7 15.2 8.2 9.8 11.1 11.1 11.9 8.3 8.6 6.5 7.4 9.5 9.0 10.9 11.0 11.3 11.9 14.4 17.2 15.8 13.2
2025-05-02,2025-05-29,77857: 14.7 11.8 8.6 8.2 12.3 16.5 16.5 11.7 10.1 10.2 12.1 10.5 11.0 15.1 15.8 15.4 16.7 19.8 14.9 20.1 17.3 18.8 20.5 20.3 21.4 28.0 27.7 24.8
2025-05-30,2025-07-02,62588: 21.5 18.5 20.2 18.3 16.5 20.0 21.2 22.7 24.2 25.3 21.2 21.5 20.8 23.1 21.2 18.6 18.0 17.4 19.9 19.7 19.1 20.4 22.1 23.3 21.8 20.1 17.3 18.5 17.3 18.6 16.8 20.4 23.7 21.9
2025-07-03,2025-07-31,61690: 25.1 22.9 18.6 17.9 17.4 18.6 20.4 19.4 21.1 16.9 20.4 22.0 23.7 28.8 24.1 21.2 22.1 23.9 23.7 20.7 22.8 26.8 23.3 21.1 21.9 19.7 20.2 17.9 21.0
2025-08-01,2025-08-31,48808: 21.7 18.9 16.8 18.4 20.2 19.7 18.4 15.6 17.6 19.1 21.7 21.2 17.4 20.4 23.4 24.4 20.7 18.5 20.6 21.9 22.2 21.4 20.8 19.1 20.3 21.1 20.0 21.2 20.3 18.7 16.6
2025-09-01,2025-09-30,64951: 14.5 20.0 21.1 19.3 17.9 21.5 16.4 16.4 17.5 18.6 18.8 19.8 19.5 19.8 17.8 17.9 19.7 16.6 16.6 16.6 16.3 18.3 15.8 16.8 19.3 18.9 16.6 18.4 16.1 18.4
2025-10-01,2025-10-30,66400: 20.3 15.8 14.9 15.7 15.2 11.6 9.1 10.9 7.0 8.9 9.9 9.8 13.3 14.1 12.5 14.2 11.0 10.3 11.2 13.8 12.1 15.8 10.5 8.2 8.1 9.7 9.4 9.2 8.9 8.4
2025-10-31,2025-11-27,37201: 7.1 3.1 2.7 4.1 2.7 6.2 5.0 4.8 8.8 9.2 9.7 9.8 10.9 11.1 9.3 14.7 13.9 8.4 5.2 4.4 6.4 6.6 7.7 8.5 8.5 4.1 7.1 6.3
2025-11-28,2026-01-01,63730: 3.1 6.2 7.6 8.0 9.0 8.5 6.6 3.6 1.7 4.3 5.5 5.8 8.7 11.1 10.1 8.5 6.1 6.0 4.6 2.8 4.0 3.5 5.8 3.9 3.8 1.6 5.3 -0.3 1.7 2.2 5.0 2.8 -0.4 -3.3 -3.2
2026-01-02,2026-01-31,53722: -3.6 0.5 -0.1 3.7 3.7 2.4 -0.3 3.6 6.6 3.6 4.4 5.3 3.2 10.3 8.3 6.4 6.5 4.9 3.9 8.1 11.5 9.0 8.8 4.4 6.3 4.0 3.2 4.8 4.7 2.7
2026-02-01,2026-02-28,44175: 3.1 3.7 4.5 5.7 6.6 6.8 7.7 7.1 7.7 5.9 8.0 7.0 7.2 10.7 10.3 11.7 9.5 11.9 6.9 4.6 3.7 4.2 4.9 4.4 4.1 4.4 1.9 1.2
2026-03-01,2026-03-29,58951: 1.9 2.9 5.1 4.6 2.7 7.7 3.2 4.0 3.7 4.4 8.7 9.1 11.2 6.2 7.9 9.3 8.9 8.8 7.5 8.5 7.4 8.1 5.5 8.3 7.4 7.3 6.4 11.1 9.7
2026-03-30,2026-04-30,61632: 8.2 9.5 7.7 6.9 9.8 9.4 5.8 10.1 10.9 15.0 13.0 11.9 12.5 11.5 12.9 8.8 10.1 10.5 7.0 9.1 8.8 8.6 10.4 9.6 10.4 9.6 11.4 8.0 9.8 10.8 13.3 14.5
2026-05-01,2026-05-31,45295: 14.3 15.7 20.7 19.8 18.4 19.9 19.1 17.9 13.3 13.9 14.6 12.2 15.9 12.5 13.4 15.0 15.4 14.1 12.7 11.3 16.9 15.6 15.5 16.4 15.2 13.7 13.4 16.1 17.0 19.1 19.7
2026-06-01,2026-07-02,44007: 20.5 17.8 18.6 17.8 20.2 22.9 18.1 18.1 17.4 17.5 17.6 15.2 18.1 16.7 18.5 18.5 18.9 18.0 19.0 20.0 18.5 17.0 18.1 22.4 17.1 17.1 22.0 20.2 16.1 14.5 14.7 19.1
2026-07-03,2026-07-29,34934: 26.0 24.0 24.1 22.5 20.5 22.5 19.7 21.2 24.4 22.7 21.3 21.8 19.9 23.0 20.9 18.2 18.4 20.1 17.3 18.9 21.6 21.3 17.0 22.0 19.8 18.6 23.6
2026-07-30,2026-08-29,50158: 21.4 22.9 22.1 21.4 23.5 24.4 21.5 19.5 25.6 21.6 21.0 21.2 19.1 20.9 22.1 23.0 18.2 17.5 20.4 24.2 23.5 18.7 18.6 17.1 17.0 19.8 20.8 20.8 19.1 20.2 18.0
2026-08-30,2026-10-01,42948: 18.7 18.3 22.0 15.8 18.7 14.9 19.1 23.1 24.2 24.6 22.5 22.7 21.2 18.4 14.8 17.2 20.7 20.2 19.9 22.1 21.5 18.0 21.4 21.0 15.8 16.9 22.0 21.2 18.7 13.0 15.7 14.9 16.0
2026-10-02,2026-10-28,49133: 16.2 16.6 14.1 16.8 15.9 18.8 15.5 12.4 12.4 15.5 12.7 10.8 16.2 10.9 10.1 9.3 11.5 8.5 9.5 7.8 9.0 9.2 9.6 13.0 12.0 11.7 13.0
