site,first_day,last_day,level
Hotel,2023-03-28,2023-03-31,55.6
Hotel,2023-04-01,2023-04-30,82.2
Hotel,2023-05-01,2023-05-31,72.1
Hotel,2023-06-01,2023-06-30,88.4
Hotel,2023-07-01,2023-07-31,67.5
Hotel,2023-08-01,2023-08-31,86.5
Hotel,2023-09-01,2023-09-30,90.8
Hotel,2023-10-01,2023-10-31,68.7
Hotel,2023-11-01,2023-11-30,72.2
Hotel,2023-12-01,2023-12-31,74.4
Hotel,2024-01-01,2024-01-31,50.7
Hotel,2024-02-01,2024-02-29,49.0
Hotel,2024-03-01,2024-03-31,58.7
Hotel,2024-04-01,2024-04-30,54.1
Hotel,2024-05-01,2024-05-31,65.0
Hotel,2024-06-01,2024-06-30,82.0
Hotel,2024-07-01,2024-07-31,87.4
Hotel,2024-08-01,2024-08-31,76.1
Hotel,2024-09-01,2024-09-30,65.6
Hotel,2024-10-01,2024-10-31,89.3
Hotel,2024-11-01,2024-11-30,75.3
Hotel,2024-12-01,2024-12-31,68.2
Hotel,2025-01-01,2025-01-31,73.5
Hotel,2025-02-01,2025-02-28,60.3
Hotel,2025-03-01,2025-03-31,66.6
Hotel,2025-04-01,2025-04-30,76.5
Hotel,2025-05-01,2025-05-31,74.0
Hotel,2025-06-01,2025-06-30,82.2
Hotel,2025-07-01,2025-07-31,78.1
Hotel,2025-08-01,2025-08-31,80.1
Hotel,2025-09-01,2025-09-30,76.1
Hotel,2025-10-01,2025-10-31,81.0
Hotel,2025-11-01,2025-11-30,65.8
Hotel,2025-12-01,2025-12-31,61.9
Hotel,2026-01-01,2026-01-31,47.0
Hotel,2026-02-01,2026-02-28,74.3
Hotel,2026-03-01,2026-03-31,65.0
Hotel,2026-04-01,2026-04-22,67.8
Lodge,2024-06-14,2024-06-30,92.4
Lodge,2024-07-01,2024-07-31,70.7
Lodge,2024-08-01,2024-08-31,65.1
Lodge,2024-09-01,2024-09-30,103.8
Lodge,2024-10-01,2024-10-31,67.9
Lodge,2024-11-01,2024-11-30,47.3
Lodge,2024-12-01,2024-12-31,94.2
Lodge,2025-01-01,2025-01-31,48.9
Lodge,2025-02-01,2025-02-28,65.2
Lodge,2025-03-01,2025-03-31,83.8
Lodge,2025-04-01,2025-04-30,67.4
Lodge,2025-05-01,2025-05-31,24.4
Lodge,2025-06-01,2025-06-30,73.8
Lodge,2025-07-01,2025-07-31,83.1
Lodge,2025-08-01,2025-08-31,81.3
Lodge,2025-09-01,2025-09-30,83.1
Lodge,2025-10-01,2025-10-31,95.8
Lodge,2025-11-01,2025-11-30,56.6
Lodge,2025-12-01,2025-12-31,53.9
Lodge,2026-01-01,2026-01-31,59.8
Lodge,2026-02-01,2026-02-28,55.7
Lodge,2026-03-01,2026-03-31,63.9
Lodge,2026-04-01,2026-04-30,74.6
Lodge,2026-05-01,2026-05-31,44.8
Lodge,2026-06-01,2026-06-30,90.3
Lodge,2026-07-01,2026-07-13,83.2
