2025-07-17,2025-08-15
2024-07-18,2024-08-14,41761: 19.0 19.8 21.4 18.3 19.7 24.1 23.0 20.2 17.5 18.5 18.0 22.8 24.8 29.3 24.5 24.2 22.9 23.9 20.2 17.7 17.8 17.3 16.9 17.1 19.3 17.4 18.3 14.2
2024-08-15,2024-09-15,48797: 18.3 16.1 16.5 20.1 15.3 14.4 11.9 17.4 20.5 16.9 18.4 18.4 19.1 16.9 18.3 18.1 13.8 11.8 16.7 14.7 13.9 15.6 21.6 20.8 20.6 19.9 18.1 17.5 16.0 17.2 17.9 18.8
2024-09-16,2024-10-17,35392: 20.7 18.5 12.6 14.6 13.1 16.7 16.7 16.5 14.8 16.6 14.5 14.3 12.2 13.2 18.8 18.6 21.2 16.5 13.3 14.8 14.2 15.1 12.6 10.5 12.0 9.8 9.8 10.8 13.2 12.8 7.7 8.7
2024-10-18,2024-11-16,33673: 9.8 13.1 15.3 16.0 13.3 13.0 16.1 13.1 14.3 14.0 13.4 13.4 13.5 8.2 9.0 5.5 3.7 4.8 8.9 3.4 9.1 12.0 9.5 7.6 5.9 4.6 4.9 6.4 7.2 5.2
2024-11-17,2024-12-16,49882: 5.7 7.8 6.5 6.4 6.4 5.9 6.7 6.6 4.6 -0.5 3.1 1.2 5.5 2.0 1.0 1.3 2.4 1.9 2.5 2.4 2.8 0.8 6.3 9.1 8.0 8.1 1.9 3.1 4.4 4.4
2024-12-17,2025-01-15,48773: 4.4 2.5 8.6 8.0 4.2 -1.4 -1.6 -3.9 -1.3 -0.1 5.0 4.2 4.4 4.4 0.4 1.0 4.9 5.3 4.5 4.6 4.2 0.0 -4.4 -5.6 -5.3 -3.1 -2.0 -0.3 -3.3 -5.9
2025-01-16,2025-02-15,49766: -1.9 -4.1 -2.6 -1.6 0.9 0.3 2.7 3.4 4.0 2.5 2.6 2.4 -1.2 4.8 5.4 4.6 3.9 3.8 2.3 1.5 4.0 3.6 1.5 0.1 3.0 -0.0 4.0 -1.2 -2.6 -3.6 -3.2
2025-02-16,2025-03-16,49175: -5.3 -2.3 1.5 6.1 3.7 3.7 5.4 5.3 3.0 4.9 -0.1 3.1 6.3 5.5 1.8 7.3 9.8 8.9 7.2 6.2 9.8 12.5 10.6 6.5 6.3 5.7 2.2 3.6 1.2
2025-03-17,2025-04-18,39545: 6.8 6.9 4.5 4.0 4.7 4.7 2.1 1.8 7.1 9.4 9.1 8.8 9.5 7.9 9.8 8.6 9.3 8.8 10.1 7.8 10.0 10.7 8.7 7.8 6.1 9.5 10.4 11.8 13.3 10.6 10.8 8.0 9.0
2025-04-19,2025-05-15,39928: 11.6 8.3 9.4 10.3 11.9 12.5 12.3 10.5 12.5 11.8 14.7 18.1 16.0 13.6 14.8 13.0 10.4 9.7 8.4 7.1 9.8 9.2 12.8 11.4 14.6 13.4 11.9
2025-05-16,2025-06-18,43841: 11.3 13.4 13.5 13.9 15.5 16.0 18.0 14.3 14.9 16.3 16.6 13.4 18.3 19.1 19.2 20.8 18.5 19.5 19.0 17.5 15.7 14.5 17.2 16.6 18.0 19.2 19.9 18.6 16.9 15.1 20.8 22.4 19.6 18.2
2025-06-19,2025-07-16,37663: 15.3 17.0 19.2 22.7 24.4 20.7 16.6 15.8 20.8 21.3 19.2 20.2 19.3 18.3 20.0 20.1 21.4 19.3 24.7 25.7 24.2 25.4 23.0 23.3 22.8 24.3 25.4 24.2
2025-07-17,2025-08-15,42632: 23.6 26.0 23.7 24.0 25.8 26.1 25.6 23.8 24.1 22.1 20.1 23.8 19.9 19.7 22.2 24.2 25.7 21.1 25.0 26.3 23.1 21.0 24.3 22.5 21.5 22.7 21.5 22.8 18.2 17.2
2025-08-16,2025-09-13,29047: 18.1 16.0 17.9 19.7 18.1 20.0 17.9 12.8 12.8 15.6 13.8 16.9 16.9 20.8 22.0 17.6 16.8 16.2 15.0 15.7 19.3 19.4 19.3 19.4 20.9 20.9 17.8 18.3 21.4
2025-09-14,2025-10-15,47635: 21.4 19.1 15.9 17.2 18.0 17.3 14.8 13.7 17.8 15.5 15.8 18.8 16.3 18.1 15.1 15.1 13.7 10.4 12.2 12.7 14.1 15.8 12.7 15.2 15.6 13.0 12.2 11.4 9.3 7.8 8.9 9.0
2025-10-16,2025-11-13,49474: 8.8 10.2 7.1 9.6 8.1 13.7 9.6 8.9 13.3 10.5 14.3 7.9 6.4 5.5 1.4 4.9 7.2 12.5 6.1 8.4 8.4 6.1 8.0 9.6 9.6 5.1 3.0 4.1 -1.0
2025-11-14,2025-12-13,34663: -3.7 -2.7 3.8 0.6 1.2 -1.4 0.2 1.2 4.3 3.4 4.5 3.7 2.1 3.3 8.6 12.9 10.3 10.0 9.4 4.9 4.6 2.4 -0.8 5.4 2.2 3.3 3.8 1.8 -0.5 3.9
2025-12-14,2026-01-16,28758: 6.4 5.5 2.4 5.7 5.0 5.1 4.1 7.8 8.4 12.2 9.8 6.5 4.1 4.9 6.2 3.0 7.0 8.6 6.9 7.7 5.6 1.1 2.2 2.0 2.0 3.6 5.7 7.7 5.9 5.3 7.4 4.5 2.8 1.3
2026-01-17,2026-02-13,33539: 2.2 0.6 0.5 2.2 3.7 3.0 2.1 2.9 2.5 1.7 2.6 4.8 5.5 2.8 2.2 3.2 1.1 -0.7 -1.6 0.7 3.6 4.4 5.3 2.7 3.2 1.9 2.5 4.3
2026-02-14,2026-03-18,60380: 3.6 4.7 6.9 10.8 7.6 8.7 8.9 8.4 10.0 8.6 3.7 -0.5 0.8 2.2 3.9 4.9 0.7 3.9 9.5 10.5 12.0 14.2 11.1 9.8 5.8 4.9 7.7 9.0 8.3 5.1 7.6 4.3 3.0
2026-03-19,2026-04-17,48382: 4.5 3.6 2.7 4.1 5.5 4.6 6.2 10.3 9.4 8.6 8.1 10.3 12.9 8.8 10.5 11.7 10.9 10.3 12.6 8.6 7.5 7.9 7.6 7.0 9.4 13.2 13.4 11.7 12.4 13.6
2026-04-18,2026-05-15,37336: 11.6 11.9 7.8 6.1 7.5 8.3 13.7 9.6 12.1 10.3 9.4 14.1 12.3 14.7 16.8 23.0 21.6 19.4 15.0 17.3 15.4 16.1 16.8 15.1 12.4 17.9 18.2 19.3
2026-05-16,2026-06-15,34614: 17.4 12.1 11.7 15.1 14.9 11.6 11.3 12.0 11.3 13.2 17.4 15.4 15.6 15.2 15.9 16.6 14.8 13.8 17.6 21.5 19.5 19.6 22.7 20.9 21.4 23.8 25.8 22.7 21.6 18.8 16.5
2026-06-16,2026-07-13,28392: 18.8 19.3 20.0 19.4 14.2 13.9 18.3 19.2 16.8 18.4 18.9 20.9 19.9 20.5 18.0 17.6 20.5 19.2 20.4 22.2 21.2 20.1 22.5 21.0 19.3 13.7 18.7 16.9
2026-07-14,2026-08-13,36675: 18.1 18.1 23.2 28.2 25.8 24.6 25.4 26.6 26.1 25.2 23.9 19.9 23.6 22.9 19.7 20.6 25.7 26.9 25.9 21.3 24.0 19.0 16.6 17.2 17.0 21.3 18.8 21.2 19.6 19.7 22.8
