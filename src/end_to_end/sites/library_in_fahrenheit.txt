2025-10-01,2025-10-30
2024-10-02,2024-11-01,16123: 51.3 52.5 62.1 67.1 62.6 63.0 58.3 55.9 46.8 46.9 44.6 50.4 53.4 46.4 42.3 49.5 48.9 51.6 48.9 50.9 45.9 53.2 52.7 45.5 50.9 50.0 49.3 40.8 43.2 44.4 48.6
2024-11-02,2024-11-28,18410: 46.0 46.9 57.0 55.0 48.0 50.2 50.2 39.2 40.3 45.3 48.0 45.1 39.7 42.6 38.1 44.6 42.6 38.7 37.2 35.2 34.7 33.6 34.2 37.0 40.3 35.8 33.1
2024-11-29,2024-12-30,30190: 35.2 42.8 35.4 41.0 33.1 39.0 36.5 32.0 37.6 36.5 43.9 46.8 37.0 28.8 25.9 25.3 26.4 22.3 15.3 27.5 26.4 34.0 37.0 30.9 32.7 35.1 32.5 33.1 31.6 33.8 41.0 35.4
2024-12-31,2025-02-01,29211: 38.8 42.4 45.0 43.2 44.6 38.8 37.0 35.2 31.3 28.0 26.2 26.8 21.2 33.1 34.2 34.2 36.5 35.1 36.7 37.8 39.4 28.9 34.5 34.9 37.0 37.9 37.9 42.4 38.5 39.2 36.7 36.0 45.0
2025-02-02,2025-03-02,23830: 37.8 41.9 44.4 34.0 37.2 41.7 41.2 39.0 34.5 28.0 28.8 33.4 30.7 29.8 33.8 38.7 33.6 37.4 33.8 34.7 30.7 38.7 38.5 43.3 48.2 45.9 43.0 42.8 41.0
2025-03-03,2025-04-02,20934: 38.5 41.4 34.9 43.7 39.0 35.2 36.0 33.6 30.9 37.0 41.0 41.2 40.1 43.3 40.6 38.3 43.3 39.7 37.6 41.5 41.2 38.3 39.6 40.3 38.8 41.9 45.9 50.0 43.9 45.3 46.0
2025-04-03,2025-05-01,12347: 44.8 49.8 52.3 43.5 46.0 44.6 51.6 51.1 56.1 57.6 59.5 56.7 53.4 49.8 51.8 58.1 63.7 60.4 56.5 55.2 59.0 61.3 61.5 57.2 58.3 57.0 59.0 54.9 58.1
2025-05-02,2025-06-01,10542: 59.5 51.1 56.1 60.1 57.2 54.5 57.7 55.6 57.7 58.3 56.5 52.9 63.7 59.5 60.8 60.1 60.4 54.5 53.1 50.5 58.6 56.5 54.9 60.8 62.8 68.0 68.9 67.5 63.0 69.4 67.1
2025-06-02,2025-07-01,8326: 68.7 68.2 70.5 68.5 63.7 67.3 65.7 70.2 69.1 69.4 70.7 73.9 75.4 74.7 70.5 73.2 78.6 80.4 69.1 70.0 73.0 71.1 64.2 66.2 64.0 66.9 66.7 59.0 66.9 64.9
2025-07-02,2025-08-02,9872: 73.8 73.9 73.2 72.1 70.0 73.8 72.7 67.5 67.6 63.0 65.5 64.9 62.6 56.8 69.4 69.1 76.1 70.9 72.1 78.6 79.2 73.8 64.4 60.3 64.9 69.3 72.0 71.6 72.0 73.8 71.6 72.5
2025-08-03,2025-08-30,8669: 69.3 68.5 79.9 75.7 76.1 77.0 71.1 63.0 55.6 59.7 60.1 66.6 61.0 63.0 66.0 71.4 70.9 73.2 79.5 73.6 72.0 69.3 70.0 71.2 71.1 62.1 57.6 56.7
2025-08-31,2025-09-30,11000: 57.7 60.4 60.8 61.9 63.7 71.2 69.6 66.6 67.5 69.4 72.0 73.6 69.3 70.7 65.3 58.6 56.7 60.1 54.0 62.2 61.2 63.0 60.3 54.7 54.7 57.9 54.0 56.1 52.7 47.5 46.2
2025-10-01,2025-10-30,14065: 43.9 49.5 55.8 55.8 57.0 62.4 52.9 52.0 56.5 56.3 54.1 52.5 51.1 49.8 57.7 57.0 55.8 50.5 52.9 56.5 50.0 49.1 47.5 52.2 51.1 47.7 45.7 50.9 51.6 51.3
2025-10-31,2025-12-01,19356: 49.1 47.3 44.1 44.1 39.9 46.6 38.5 41.5 39.6 38.7 38.5 37.9 44.4 48.9 42.8 38.5 46.4 52.0 52.3 41.5 46.4 41.2 43.5 39.0 40.8 38.8 40.8 37.0 38.8 35.4 37.8 37.4
2025-12-02,2025-12-29,16683: 41.2 48.9 41.0 38.5 34.7 36.9 39.7 43.3 34.9 37.6 32.2 31.5 35.6 39.9 42.4 33.3 31.5 37.6 36.3 42.6 45.3 43.3 40.8 34.3 37.6 46.4 45.7 49.5
2025-12-30,2026-01-29,16047: 49.5 47.7 48.2 45.9 54.1 49.8 46.8 42.6 43.2 39.9 40.8 45.5 45.0 41.9 44.4 42.4 46.2 44.4 43.9 39.9 41.9 43.0 43.3 41.0 43.7 41.0 36.7 37.6 46.8 40.3 37.8
2026-01-30,2026-02-28,16627: 42.1 43.9 46.8 51.3 54.0 46.9 43.2 44.4 42.6 38.1 37.2 38.3 39.0 39.6 40.8 41.0 36.1 39.6 39.4 37.2 33.1 37.8 42.3 43.7 36.1 44.6 47.3 46.8 39.6 43.2
