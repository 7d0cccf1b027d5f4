2025-06-15,2025-07-14
2024-06-14,2024-07-16,42611: 45.9 49.1 50.2 49.5 52.2 49.5 48.0 47.8 52.2 49.6 50.2 46.0 45.9 49.8 48.7 53.8 56.7 54.1 53.1 60.4 62.4 61.5 51.4 54.7 54.0 54.0 59.4 59.7 62.1 55.0 46.0 55.4 58.6
2024-07-17,2024-08-12,32687: 56.3 59.0 58.8 56.3 50.4 47.7 47.3 48.9 53.1 60.1 58.8 59.7 54.5 59.2 62.2 58.8 63.3 57.6 52.3 48.0 53.1 50.7 49.3 45.1 52.0 54.1 48.9
2024-08-13,2024-09-11,39992: 48.0 51.6 50.5 52.5 45.3 47.5 47.8 47.3 39.7 39.4 41.0 39.4 40.3 47.7 47.8 43.5 42.4 48.2 45.7 46.6 46.6 47.3 45.1 39.9 50.7 50.5 50.0 50.4 48.9 46.2
2024-09-12,2024-10-16,57996: 41.4 45.3 40.3 50.0 47.8 46.9 53.2 55.9 46.8 42.1 33.4 39.4 47.7 46.2 45.3 47.3 46.6 46.6 45.7 37.4 45.0 48.7 48.6 50.2 49.1 38.7 40.3 40.6 44.1 43.9 40.8 33.6 36.5 37.8 41.7
2024-10-17,2024-11-11,35818: 42.3 50.7 45.3 47.8 40.5 44.6 36.1 32.5 38.1 39.7 44.2 43.2 43.0 31.6 30.0 33.8 35.6 40.1 43.7 47.1 43.2 42.4 42.1 43.3 36.9 35.4
2024-11-12,2024-12-14,54904: 36.0 37.9 38.5 37.0 39.2 41.0 33.8 29.8 29.1 33.4 32.7 35.1 31.6 31.3 43.9 32.4 30.9 28.4 32.0 35.4 30.4 31.5 29.5 33.6 33.1 21.0 20.5 17.6 17.6 12.9 21.0 23.9 27.9
2024-12-15,2025-01-15,52910: 25.9 25.7 27.0 24.4 27.5 30.7 28.9 27.3 30.4 29.5 39.0 36.5 31.8 33.6 33.3 28.9 26.6 24.8 23.4 29.7 34.0 30.0 24.6 21.4 18.5 26.2 32.2 25.9 28.8 27.9 22.3 23.0
2025-01-16,2025-02-10,42720: 29.5 29.7 22.1 20.5 23.0 21.2 22.5 32.0 31.8 23.9 17.6 22.1 23.5 21.9 24.4 27.9 33.1 32.9 28.4 26.1 29.5 18.3 23.4 18.3 20.1 23.9
2025-02-11,2025-03-17,57920: 24.1 25.7 28.6 28.0 33.8 31.6 34.2 36.1 30.6 32.0 34.5 30.2 37.9 31.8 27.0 29.3 32.4 35.1 32.5 32.4 33.3 37.6 39.6 29.3 31.1 26.2 36.3 36.1 28.0 29.7 26.4 24.6 28.4 28.0 28.0
2025-03-18,2025-04-13,49859: 27.1 26.2 28.2 27.5 29.7 30.0 30.2 24.3 23.2 23.4 22.3 26.2 25.7 23.7 27.7 32.9 33.8 33.8 29.5 27.9 23.7 28.8 34.5 32.9 31.6 35.6 30.4
2025-04-14,2025-05-13,38026: 23.0 31.8 31.8 34.9 33.4 44.1 47.5 37.9 37.6 38.3 42.6 43.5 41.5 40.8 39.2 48.9 49.8 47.3 42.8 46.0 42.6 41.9 43.2 42.1 50.4 47.1 50.4 51.8 43.7 46.9
2025-05-14,2025-06-14,37139: 50.5 51.1 50.7 48.4 51.8 43.5 35.6 43.7 45.7 51.3 44.4 46.9 46.2 47.7 48.9 45.7 43.0 43.3 48.9 50.0 53.1 55.6 53.6 52.5 52.0 50.4 45.9 44.1 40.1 43.0 41.9 37.2
2025-06-15,2025-07-14,38674: 42.1 42.1 53.1 54.0 44.4 52.3 47.8 48.2 47.3 44.1 39.2 39.0 46.0 48.0 54.7 56.1 51.3 46.0 47.5 52.0 48.2 48.6 50.4 53.2 56.7 54.5 55.6 56.5 59.9 50.9
2025-07-15,2025-08-11,29908: 50.9 50.9 52.3 50.4 51.4 51.4 45.9 51.3 51.8 54.0 49.6 52.3 57.2 56.7 59.4 59.4 57.9 61.7 57.6 59.2 73.0 72.7 72.5 67.6 58.8 57.4 50.9 44.8
2025-08-12,2025-09-14,45182: 44.6 43.2 57.0 51.4 53.1 49.5 50.4 44.8 48.9 47.7 49.8 52.5 56.7 55.4 59.0 59.0 53.1 55.0 55.0 54.7 45.7 43.2 43.5 43.0 40.8 46.0 38.7 35.1 34.9 42.6 43.3 43.3 45.9 44.6
2025-09-15,2025-10-14,42703: 42.1 41.4 35.2 39.2 39.9 38.5 37.8 51.3 45.0 39.4 44.4 43.0 40.6 43.0 42.3 48.6 44.2 49.5 51.8 49.1 51.8 48.0 51.6 46.8 46.6 44.4 45.9 44.1 36.3 34.5
2025-10-15,2025-11-11,38189: 35.1 34.3 37.8 41.2 43.9 47.3 51.4 50.0 45.5 42.6 39.4 37.2 33.6 37.6 40.5 41.0 33.3 39.0 48.0 38.1 33.8 32.0 38.8 39.9 40.3 38.3 39.4 43.0
2025-11-12,2025-12-12,37996: 43.3 42.3 47.5 42.8 42.6 38.8 41.7 46.8 47.5 39.0 33.3 33.8 34.9 35.8 37.0 31.8 34.0 28.4 27.7 26.1 33.6 40.1 33.3 30.4 32.7 31.6 35.2 33.4 40.5 41.2 44.2
2025-12-13,2026-01-10,38420: 35.4 34.2 30.2 33.4 40.8 36.1 42.6 43.3 37.8 29.1 29.3 29.3 30.2 32.5 40.6 34.3 31.1 32.4 36.0 44.1 39.6 41.7 39.2 39.4 34.5 32.4 25.3 21.0 26.4
2026-01-11,2026-02-14,50745: 33.6 38.8 33.8 37.9 34.2 31.8 26.6 34.5 39.6 33.6 31.6 32.0 30.2 29.5 24.6 29.3 29.1 26.8 28.4 28.6 27.1 33.8 37.9 34.3 37.4 36.1 41.4 26.6 26.6 27.7 36.7 35.4 32.2 31.1 29.3
2026-02-15,2026-03-15,42104: 29.8 34.5 29.1 31.5 30.9 33.1 37.2 33.3 36.9 31.1 31.6 25.0 23.4 25.5 25.9 38.1 46.8 43.0 38.1 38.8 40.8 40.8 37.2 33.6 34.7 35.8 35.2 35.6 35.1
2026-03-16,2026-04-12,37224: 30.4 35.2 30.7 28.9 31.3 35.8 35.4 37.9 32.4 37.9 36.7 39.7 34.5 38.1 45.1 44.4 42.3 38.7 39.4 41.4 41.5 47.5 42.1 40.6 42.4 32.0 33.3 32.9
2026-04-13,2026-05-16,43448: 35.6 33.8 30.7 35.2 42.3 39.0 38.1 46.4 47.5 50.7 40.5 45.1 37.8 45.7 38.7 35.1 34.3 30.9 33.6 37.0 35.2 34.7 37.6 43.7 46.4 46.6 44.4 42.6 47.5 44.2 45.9 42.3 41.0 44.4
2026-05-17,2026-06-11,29414: 40.1 43.3 48.2 45.3 42.8 50.5 48.4 50.9 51.8 46.0 51.6 50.4 44.2 47.1 45.9 45.1 30.4 34.7 35.1 40.5 41.7 44.4 39.2 43.9 43.7 50.2
2026-06-12,2026-07-13,38248: 55.8 52.3 54.1 54.0 56.3 64.4 57.6 59.7 58.8 54.3 52.9 52.2 50.4 48.7 50.2 46.4 46.4 47.8 50.4 45.3 46.0 48.9 48.0 42.3 45.9 47.3 47.1 54.3 51.6 51.8 49.6 47.8
