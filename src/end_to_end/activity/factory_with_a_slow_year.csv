site,first_day,last_day,level
Factory,2024-10-03,2024-10-31,48.8
Factory,2024-11-01,2024-11-30,49.3
Factory,2024-12-01,2024-12-31,54.5
Factory,2025-01-01,2025-01-31,62.9
Factory,2025-02-01,2025-02-28,57.1
Factory,2025-03-01,2025-03-31,67.4
Factory,2025-04-01,2025-04-30,27.2
Factory,2025-05-01,2025-05-31,77.4
Factory,2025-06-01,2025-06-30,47.4
Factory,2025-07-01,2025-07-31,56.3
Factory,2025-08-01,2025-08-31,38.6
Factory,2025-09-01,2025-09-30,59.4
Factory,2025-10-01,2025-10-31,60.1
Factory,2025-11-01,2025-11-30,23.5
Factory,2025-12-01,2025-12-31,40.9
Factory,2026-01-01,2026-01-31,39.5
Factory,2026-02-01,2026-02-28,30.6
Factory,2026-03-01,2026-03-31,49.2
Factory,2026-04-01,2026-04-30,48.6
Factory,2026-05-01,2026-05-31,37.1
Factory,2026-06-01,2026-06-30,33.4
Factory,2026-07-01,2026-07-31,27.2
Factory,2026-08-01,2026-08-31,40.2
Factory,2026-09-01,2026-09-30,30.7
Factory,2026-10-01,2026-10-28,44.9
