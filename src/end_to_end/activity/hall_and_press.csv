site,first_day,last_day,level
Hall,2024-07-18,2024-07-31,17.3
Hall,2024-08-01,2024-08-31,24.6
Hall,2024-09-01,2024-09-30,18.1
Hall,2024-10-01,2024-10-31,10.8
Hall,2024-11-01,2024-11-30,17.5
Hall,2024-12-01,2024-12-31,28.5
Hall,2025-01-01,2025-01-31,17.9
Hall,2025-02-01,2025-02-28,28.1
Hall,2025-03-01,2025-03-31,18.5
Hall,2025-04-01,2025-04-30,14.6
Hall,2025-05-01,2025-05-31,25.1
Hall,2025-06-01,2025-06-30,11.1
Hall,2025-07-01,2025-07-31,23.0
Hall,2025-08-01,2025-08-31,14.3
Hall,2025-09-01,2025-09-30,16.1
Hall,2025-10-01,2025-10-31,33.7
Hall,2025-11-01,2025-11-30,20.8
Hall,2025-12-01,2025-12-31,13.2
Hall,2026-01-01,2026-01-31,11.5
Hall,2026-02-01,2026-02-28,28.2
Hall,2026-03-01,2026-03-31,32.2
Hall,2026-04-01,2026-04-30,22.9
Hall,2026-05-01,2026-05-31,19.7
Hall,2026-06-01,2026-06-30,15.8
Hall,2026-07-01,2026-07-31,15.2
Hall,2026-08-01,2026-08-13,20.8
Press,2024-07-18,2024-07-31,44.3
Press,2024-08-01,2024-08-31,59.6
Press,2024-09-01,2024-09-30,46.0
Press,2024-10-01,2024-10-31,30.8
Press,2024-11-01,2024-11-30,44.9
Press,2024-12-01,2024-12-31,67.6
Press,2025-01-01,2025-01-31,45.7
Press,2025-02-01,2025-02-28,67.0
Press,2025-03-01,2025-03-31,46.9
Press,2025-04-01,2025-04-30,38.7
Press,2025-05-01,2025-05-31,60.7
Press,2025-06-01,2025-06-30,31.4
Press,2025-07-01,2025-07-31,56.3
Press,2025-08-01,2025-08-31,38.2
Press,2025-09-01,2025-09-30,41.9
Press,2025-10-01,2025-10-31,78.6
Press,2025-11-01,2025-11-30,51.8
Press,2025-12-01,2025-12-31,35.8
Press,2026-01-01,2026-01-31,32.4
Press,2026-02-01,2026-02-28,67.1
Press,2026-03-01,2026-03-31,75.4
Press,2026-04-01,2026-04-30,56.0
Press,2026-05-01,2026-05-31,49.5
Press,2026-06-01,2026-06-30,41.3
Press,2026-07-01,2026-07-31,39.9
Press,2026-08-01,2026-08-13,51.7
