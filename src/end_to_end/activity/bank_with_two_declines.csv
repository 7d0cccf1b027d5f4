site,first_day,last_day,level
Bank,2023-10-04,2024-03-31,200
Bank,2024-04-01,2024-09-30,206
Bank,2024-10-01,2025-03-31,212
Bank,2025-04-01,2026-05-01,218
