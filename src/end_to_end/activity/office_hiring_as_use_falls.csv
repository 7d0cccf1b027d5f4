site,first_day,last_day,level
Office,2023-10-01,2023-10-31,200
Office,2023-11-01,2023-11-30,201
Office,2023-12-01,2023-12-31,202
Office,2024-01-01,2024-01-31,203
Office,2024-02-01,2024-02-29,204
Office,2024-03-01,2024-03-31,205
Office,2024-04-01,2024-04-30,206
Office,2024-05-01,2024-05-31,207
Office,2024-06-01,2024-06-30,208
Office,2024-07-01,2024-07-31,209
Office,2024-08-01,2024-08-31,210
Office,2024-09-01,2024-09-30,211
Office,2024-10-01,2024-10-31,212
Office,2024-11-01,2024-11-30,213
Office,2024-12-01,2024-12-31,214
Office,2025-01-01,2025-01-31,215
Office,2025-02-01,2025-02-28,216
Office,2025-03-01,2025-03-31,217
Office,2025-04-01,2025-04-30,218
Office,2025-05-01,2025-05-31,219
Office,2025-06-01,2025-06-30,220
Office,2025-07-01,2025-07-31,221
Office,2025-08-01,2025-08-31,222
Office,2025-09-01,2026-11-01,223
