2025-03-26,2025-04-24
2023-03-28,2023-04-27,58257: 46.6 50.2 50.0 46.8 44.2 43.5 37.9 37.8 44.1 43.0 40.8 45.3 47.7 48.2 48.9 37.2 41.4 42.1 50.2 48.7 51.8 59.4 61.7 60.6 61.3 55.2 49.3 44.8 54.1 53.1 50.5
2023-04-28,2023-05-26,46282: 52.7 55.9 48.4 53.6 53.4 55.0 51.3 59.5 55.9 61.2 60.3 61.5 63.0 58.5 52.0 52.5 53.6 61.5 62.1 56.8 61.3 61.2 69.4 68.4 67.3 63.7 67.3 69.3 65.3
2023-05-27,2023-06-27,57388: 67.1 70.3 68.0 59.0 53.6 57.0 61.9 68.4 73.6 72.1 72.3 68.4 67.5 66.6 63.7 54.1 63.7 63.7 67.5 66.9 78.4 76.1 76.8 69.8 68.7 65.1 65.5 68.0 69.4 75.4 67.5 68.7
2023-06-28,2023-07-25,45542: 70.3 65.3 64.8 67.1 68.0 72.3 70.2 73.4 66.6 79.2 79.7 75.2 76.6 77.5 81.3 75.9 80.1 77.9 71.8 70.5 68.9 70.5 69.3 66.7 60.8 59.4 60.1 64.8
2023-07-26,2023-08-26,53460: 68.7 70.5 67.8 68.9 70.3 67.3 68.0 70.3 72.3 72.9 64.6 65.7 70.2 68.9 61.5 59.9 63.0 68.5 61.7 64.8 60.8 59.7 58.6 64.8 70.9 68.7 70.0 66.7 68.0 68.5 62.4 65.1
2023-08-27,2023-09-27,57661: 63.0 62.1 64.2 68.0 61.5 65.3 62.6 67.3 71.2 70.3 72.3 78.4 66.4 71.8 72.7 65.5 64.6 68.5 58.5 63.0 55.9 56.8 56.8 55.8 49.8 51.4 57.7 57.4 56.3 64.0 54.0 53.1
2023-09-28,2023-10-24,45929: 58.5 51.6 50.7 54.1 55.0 54.3 56.3 52.3 46.8 48.9 50.9 47.3 43.0 48.7 43.0 46.0 53.4 53.1 56.3 51.4 46.4 50.0 43.3 44.2 39.2 44.1 44.1
2023-10-25,2023-11-27,63753: 44.8 47.3 46.9 46.0 44.4 46.0 52.2 48.9 52.5 57.0 50.2 38.8 36.9 36.9 35.6 35.4 35.4 38.1 37.2 40.1 39.6 38.3 40.6 39.9 43.0 46.0 46.2 48.6 49.5 47.1 43.7 45.3 42.3 43.2
2023-11-28,2023-12-27,58051: 37.8 38.5 46.8 49.8 47.5 40.6 38.8 37.9 36.5 32.0 36.9 32.0 38.1 39.0 40.3 32.7 36.7 40.5 40.1 44.6 44.8 38.8 36.5 40.6 42.4 48.4 45.5 43.0 37.9 34.5
2023-12-28,2024-01-23,48310: 30.7 30.9 35.1 31.3 38.1 40.6 39.6 45.9 42.6 38.3 39.4 33.3 33.1 34.7 34.2 39.9 43.0 34.0 23.5 24.3 25.3 30.6 31.8 36.1 35.4 33.8 30.6
2024-01-24,2024-02-22,52433: 33.6 37.8 39.0 30.4 31.1 29.7 23.7 29.7 29.7 25.7 35.2 35.2 38.3 38.1 34.9 32.7 27.3 28.0 28.6 29.3 34.0 38.8 32.9 30.9 35.6 39.2 38.5 36.1 37.9 35.2
2024-02-23,2024-03-23,50211: 37.4 36.5 38.8 36.9 39.4 42.4 45.0 42.1 51.1 42.8 38.3 35.4 36.7 35.8 37.6 40.5 37.8 38.5 37.6 37.6 41.4 41.9 40.1 38.5 40.8 39.4 40.5 41.7 45.3 39.9
2024-03-24,2024-04-25,52856: 39.9 38.5 36.3 38.5 48.7 43.5 46.8 46.2 45.1 45.5 45.0 50.0 52.5 48.6 44.8 46.4 49.3 38.7 39.7 39.4 38.5 43.7 48.6 50.2 41.7 47.5 55.2 61.3 63.7 54.9 59.5 54.3 50.2
2024-04-26,2024-05-27,46085: 50.5 53.2 48.9 47.3 53.4 53.1 51.6 55.9 59.4 55.9 57.7 63.5 56.5 61.9 61.2 57.0 61.0 56.7 58.3 60.3 59.5 61.7 61.2 60.3 54.5 63.0 60.1 68.9 68.4 68.4 66.0 66.9
2024-05-28,2024-06-25,47352: 71.8 68.0 56.5 61.3 69.3 71.8 68.5 64.0 63.5 64.6 62.8 60.1 59.9 62.1 66.6 68.9 67.1 64.0 59.9 60.6 65.7 77.9 72.1 68.4 68.5 71.6 71.4 71.4 78.1
2024-06-26,2024-07-23,50817: 73.6 76.5 73.6 78.4 73.4 75.7 74.3 72.1 67.6 70.9 70.2 71.4 68.4 69.4 63.9 67.5 66.7 70.2 66.6 69.8 65.3 66.2 69.3 74.8 71.8 76.1 77.0 77.0
2024-07-24,2024-08-23,52342: 73.2 77.0 78.4 82.8 85.8 85.1 78.3 74.5 71.1 67.6 68.5 65.5 64.2 61.7 62.6 63.9 63.5 61.5 64.6 61.9 65.1 64.6 65.8 67.3 68.7 64.6 70.9 72.0 71.1 68.9 62.2
2024-08-24,2024-09-23,46353: 70.7 71.6 72.9 75.2 73.8 67.5 68.5 68.4 64.0 63.3 63.5 63.0 63.3 63.0 64.6 65.3 61.5 60.4 62.6 65.8 63.0 59.0 61.7 68.5 60.8 56.8 55.6 48.4 52.0 55.8 51.6
2024-09-24,2024-10-23,52955: 58.6 63.9 66.6 70.0 62.8 63.7 58.1 52.9 57.9 61.5 51.6 49.6 49.3 49.5 46.2 42.4 49.3 52.7 58.8 63.3 57.6 58.8 55.8 54.0 54.3 55.6 52.9 55.9 54.7 53.2
2024-10-24,2024-11-21,55123: 48.4 46.8 44.8 42.3 39.4 45.1 46.9 43.3 35.8 45.9 45.3 47.1 46.2 59.0 54.1 49.6 50.0 41.4 44.1 45.1 41.2 34.7 45.5 46.8 52.7 49.6 36.9 36.1 40.1
2024-11-22,2024-12-25,66014: 38.5 43.7 39.7 39.9 37.2 41.9 42.4 43.7 42.3 37.6 41.4 38.7 39.0 43.0 41.0 43.5 38.8 40.6 37.8 32.0 33.4 25.5 24.6 30.9 34.7 36.1 36.7 37.8 37.6 36.9 32.0 31.3 31.5 34.9
2024-12-26,2025-01-24,60905: 31.1 27.0 31.8 30.9 37.4 30.7 24.4 27.7 23.4 30.0 25.9 28.9 32.2 43.0 38.7 27.1 35.8 35.6 33.3 37.2 34.5 31.5 32.5 34.0 38.3 34.3 39.0 42.6 47.5 41.5
2025-01-25,2025-02-25,60218: 37.2 33.6 29.7 34.3 36.1 38.5 35.2 30.6 28.9 34.9 28.8 30.7 31.3 30.9 31.5 28.0 26.6 31.1 35.8 29.8 28.6 32.4 32.5 34.5 38.7 39.4 44.8 44.4 34.3 36.5 42.1 41.5
2025-02-26,2025-03-25,50930: 45.3 44.4 51.4 51.3 48.7 40.5 37.8 25.9 34.3 37.4 37.6 41.7 33.8 30.0 35.8 36.9 41.5 36.1 35.1 41.5 47.3 36.5 45.9 45.5 43.3 48.4 50.2 52.9
2025-03-26,2025-04-24,52346: 50.0 47.1 49.3 46.9 48.6 46.4 45.0 41.7 47.5 46.0 45.1 45.7 47.1 49.1 55.6 41.0 47.5 44.2 51.6 47.3 49.8 54.7 61.5 62.2 50.7 47.8 50.0 49.3 53.8 55.6
2025-04-25,2025-05-25,44131: 57.6 50.9 56.7 55.6 57.6 60.1 55.4 58.5 63.3 59.7 54.0 54.7 57.6 54.5 54.1 57.0 62.1 59.4 53.8 50.4 50.5 57.6 60.8 64.0 68.9 66.4 62.2 53.6 55.6 53.6 62.1
2025-05-26,2025-06-22,39506: 59.9 61.7 64.9 56.7 54.5 57.0 62.6 64.4 64.2 66.0 67.8 69.1 61.2 58.1 61.2 66.2 63.5 66.7 53.8 55.6 52.3 55.6 55.8 56.8 55.8 64.6 61.7 69.4
2025-06-23,2025-07-24,47044: 65.3 69.3 68.0 70.5 72.7 72.1 70.3 71.1 77.0 83.5 76.5 74.7 76.5 73.9 70.9 73.0 67.1 67.6 74.3 69.3 66.4 70.2 69.3 66.7 68.5 63.5 68.2 69.6 69.3 68.4 77.7 84.4
2025-07-25,2025-08-26,46891: 73.9 70.2 69.8 68.7 69.1 68.4 70.5 64.9 66.7 69.8 71.1 73.0 71.4 69.1 67.8 72.0 67.6 65.5 67.5 64.9 68.2 64.2 60.1 57.9 66.7 67.3 68.0 68.9 66.6 68.5 71.2 77.4 69.8
2025-08-27,2025-09-24,40265: 73.0 77.5 74.3 66.6 70.3 75.2 73.0 68.9 61.7 65.3 59.7 65.1 65.7 67.6 71.1 68.9 65.8 64.8 62.6 65.8 64.2 56.8 57.6 60.3 61.9 64.8 64.2 63.9 63.0
2025-09-25,2025-10-21,40185: 62.4 61.9 64.9 67.6 60.6 54.3 52.7 57.7 56.7 56.1 53.2 56.7 60.4 59.5 57.0 49.6 52.2 52.7 56.1 60.3 63.5 59.0 48.6 49.3 46.6 50.2 52.0
2025-10-22,2025-11-23,48897: 47.8 50.5 46.4 48.4 49.6 53.8 57.9 56.3 45.7 41.5 44.6 51.4 50.7 47.3 46.8 52.9 54.7 43.9 39.7 45.3 46.6 51.6 46.6 52.3 60.1 55.8 46.6 40.5 37.2 42.3 42.1 46.0 41.9
2025-11-24,2025-12-21,44442: 46.4 47.8 37.2 37.4 32.9 32.4 32.7 34.7 38.5 34.9 40.1 40.6 41.0 41.2 40.1 36.7 41.2 36.1 34.3 39.0 39.2 40.8 36.5 35.8 37.9 33.8 31.8 33.4
2025-12-22,2026-01-22,48710: 36.0 37.0 36.0 39.4 34.3 35.1 32.9 37.8 37.4 39.0 34.5 32.5 33.6 37.4 41.0 33.8 36.1 40.6 44.4 43.9 31.8 32.4 32.7 29.8 32.0 36.9 37.0 35.4 45.9 43.2 41.0 33.4
2026-01-23,2026-02-20,48294: 29.8 33.3 40.8 39.9 31.6 34.7 32.9 32.4 29.1 34.9 32.9 36.1 45.5 43.3 33.3 33.6 30.9 37.2 39.4 40.3 41.0 34.5 37.6 42.3 36.1 42.1 41.2 37.4 38.7
2026-02-21,2026-03-22,49493: 37.0 34.7 34.7 30.2 28.0 26.1 30.4 38.1 45.1 44.2 42.6 41.9 43.5 46.8 47.1 44.6 44.2 39.0 43.5 38.7 35.1 37.0 38.8 36.1 33.3 27.0 34.9 35.8 40.1 40.1
2026-03-23,2026-04-22,46568: 41.2 40.1 44.1 38.1 40.5 40.8 38.7 41.0 43.5 42.3 43.7 38.7 45.5 43.7 47.3 45.0 47.1 52.3 47.3 45.7 46.4 47.1 45.5 44.8 43.5 44.6 45.9 46.2 48.9 54.3 56.7
