2025-10-01,2025-10-30
2024-10-02,2024-11-01,16829: 9.0 9.3 8.1 11.4 13.2 9.2 7.0 11.0 10.8 12.2 10.8 11.9 9.1 13.2 12.8 8.9 11.8 11.4 10.9 6.3 7.5 8.3 10.6 11.2 9.6 7.9 7.6 11.8 10.0 8.7 8.8
2024-11-02,2024-11-28,25448: 11.0 12.2 12.6 10.4 6.8 8.0 5.2 8.6 7.4 5.1 4.3 3.1 2.8 2.1 2.4 3.9 5.7 3.2 1.7 1.8 2.9 3.7 -0.5 4.8 2.7 7.2 3.3
2024-11-29,2024-12-30,28084: 3.0 2.6 7.0 8.7 3.4 -1.1 -2.7 -3.0 -2.3 -4.6 -8.6 -1.8 -2.4 1.8 3.5 0.1 1.0 2.3 0.9 1.2 0.3 1.6 5.5 2.4 5.7 5.5 5.1 3.8 2.5 -2.1 -3.2 -5.1
2024-12-31,2025-02-01,54454: -5.2 -5.4 -5.4 -4.4 -7.0 -0.0 0.8 1.0 2.4 1.6 2.5 3.1 4.1 -1.7 1.4 1.6 2.8 3.3 3.2 5.6 3.4 3.8 2.4 2.0 7.0 9.1 7.4 7.5 5.1 -0.2 1.4 0.7 -1.8
2025-02-02,2025-03-02,34119: -2.7 -5.2 -4.1 -1.0 -2.2 -2.4 0.0 2.8 0.1 2.2 0.3 0.7 -1.4 3.0 2.8 5.5 8.3 6.9 5.3 5.1 4.2 5.5 6.7 5.1 4.1 6.0 8.2 5.9 2.7
2025-03-03,2025-04-02,48973: 0.4 3.1 4.9 4.8 3.9 5.5 3.9 2.6 5.3 3.3 2.0 4.2 3.9 2.3 3.0 3.4 2.6 4.3 6.4 8.8 5.4 6.1 6.6 2.2 1.9 3.7 1.0 3.9 8.0 5.3 9.4
2025-04-03,2025-05-01,0: 12.3 13.0 14.0 12.3 10.6 8.5 9.7 13.1 16.3 14.5 12.3 11.5 13.6 14.9 15.0 12.6 13.2 12.6 13.7 11.4 13.1 13.7 9.6 11.6 12.7 11.8 9.0 9.9 8.4
2025-05-02,2025-06-01,6332: 10.6 11.6 11.1 9.4 15.8 13.6 14.5 14.2 14.4 11.1 10.4 9.0 13.5 12.4 11.5 14.8 15.9 18.9 19.4 18.6 16.1 19.7 18.5 16.1 16.0 15.9 19.6 24.4 21.8 22.8 19.6
2025-06-02,2025-07-01,1939: 19.2 19.6 20.4 22.2 23.2 22.8 20.5 22.0 25.0 26.1 19.9 20.4 22.1 21.0 17.2 18.4 17.1 18.8 18.7 14.4 18.8 17.7 14.2 20.3 19.8 19.3 22.8 24.0 23.2 22.5
2025-07-02,2025-08-02,2096: 23.6 19.8 20.3 19.5 17.8 14.3 21.1 20.8 24.6 21.6 22.3 26.0 26.2 23.2 18.0 15.8 18.3 20.8 22.3 22.1 22.4 23.4 22.2 22.7 23.3 20.6 22.6 25.9 29.7 28.3 25.9 21.5
2025-08-03,2025-08-30,1851: 16.3 17.8 17.4 20.7 17.3 18.2 19.7 22.8 22.4 23.6 27.1 23.9 22.9 21.4 21.9 22.5 22.5 17.4 15.0 14.5 16.1 16.2 20.8 22.5 22.9 21.9 21.3 20.5
2025-08-31,2025-09-30,6172: 18.2 20.0 22.0 23.3 21.1 22.2 19.2 15.7 14.7 16.6 13.2 17.9 17.3 18.3 16.9 13.8 13.8 15.6 13.4 14.6 12.7 9.8 9.2 11.9 9.7 12.6 13.1 11.8 12.4 16.9 17.7
2025-10-01,2025-10-30,10872: 15.8 15.4 14.1 13.1 12.2 11.4 15.8 15.4 14.6 11.7 13.0 14.9 11.3 10.8 9.8 12.4 11.8 9.8 8.7 11.6 12.0 11.8 11.7 8.9 7.1 10.1 11.6 9.7 11.4 11.1
2025-10-31,2025-12-01,24626: 8.6 7.1 6.3 5.5 8.8 11.0 7.4 4.9 9.2 12.3 12.4 6.3 9.0 6.1 7.4 4.9 5.8 4.7 5.8 3.7 4.7 2.8 4.1 3.8 9.5 9.8 3.9 4.9 8.2 6.3 4.7 4.2
2025-12-02,2025-12-29,22750: 6.8 6.9 3.0 2.0 3.7 5.8 7.0 1.7 0.6 3.8 3.1 6.6 8.1 6.8 5.5 1.9 3.6 8.5 8.1 10.2 7.4 7.0 6.4 5.2 5.1 4.4 4.4 8.1
2025-12-30,2026-01-29,31460: 7.8 5.5 5.8 8.2 7.7 5.9 7.2 6.1 8.1 7.1 6.8 4.5 5.6 6.2 6.3 5.0 6.5 5.0 2.6 3.0 8.1 4.5 3.1 2.0 3.4 3.2 2.1 1.8 6.4 2.3 3.2
2026-01-30,2026-02-28,19656: 3.3 1.4 1.4 2.3 2.9 3.4 4.2 4.4 1.7 3.6 3.6 2.4 0.1 2.7 5.1 6.0 1.7 6.4 7.8 7.6 3.5 5.6 4.6 5.9 4.9 7.2 10.3 7.5 6.2 8.7
2026-03-01,2026-03-29,26889: 4.0 1.4 4.8 3.5 4.8 0.1 3.3 5.6 7.7 5.6 3.8 4.6 5.3 4.7 2.4 5.6 6.1 6.7 3.8 3.6 4.4 4.7 3.2 2.9 1.1 3.6 8.7 7.4 13.9
2026-03-30,2026-05-02,13416: 15.4 13.3 14.6 11.0 9.4 10.7 11.3 10.0 13.5 14.9 11.8 15.1 14.4 12.5 13.8 11.2 10.7 11.9 11.0 9.5 11.0 8.3 8.9 7.9 7.2 6.1 9.6 7.4 11.1 12.1 10.6 9.2 12.7 14.8
2026-05-03,2026-05-31,4844: 13.5 13.0 12.3 11.1 9.8 11.6 9.2 11.4 11.1 15.3 17.0 17.2 16.7 15.7 15.4 15.3 11.0 13.5 17.1 17.1 21.1 21.6 18.9 15.0 15.6 16.0 19.4 19.7 23.6
2026-06-01,2026-07-02,1674: 21.7 19.1 18.8 16.9 19.3 20.6 19.4 20.4 15.8 19.0 16.8 18.5 18.1 15.9 20.3 23.6 18.8 20.4 17.2 20.6 19.2 20.5 22.1 26.5 24.0 22.5 20.7 21.6 22.5 22.7 25.0 24.8
2026-07-03,2026-08-02,1664: 26.2 23.9 20.4 19.6 24.4 21.8 23.5 20.9 19.0 24.9 22.2 26.5 22.7 19.9 19.0 19.2 18.3 19.0 20.3 20.6 20.9 20.2 19.4 20.6 17.5 20.6 20.3 22.6 20.9 20.3 21.2
2026-08-03,2026-08-29,1407: 18.4 17.2 18.7 19.9 20.2 19.2 20.6 19.1 19.2 20.4 23.4 22.2 19.6 20.7 19.1 17.3 20.8 25.3 24.9 25.4 24.6 22.8 20.9 22.5 15.7 15.4 16.6
2026-08-30,2026-09-29,2517: 17.6 13.6 17.4 16.8 17.4 14.2 16.8 17.3 16.8 18.0 20.0 22.2 23.7 23.4 20.5 16.7 17.7 16.6 19.0 18.6 19.5 15.4 16.5 14.4 14.2 14.5 15.6 15.5 14.2 14.0 12.3
2026-09-30,2026-10-28,12454: 16.3 15.4 12.2 13.2 12.3 11.8 11.3 11.5 9.7 8.9 6.8 7.6 7.5 9.5 8.7 6.2 7.3 8.7 12.4 11.5 12.6 12.9 9.5 8.3 11.4 12.1 11.6 6.2 10.8
