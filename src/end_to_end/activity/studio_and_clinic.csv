site,first_day,last_day,level
Studio,2023-10-01,2023-10-31,200
Studio,2023-11-01,2023-11-30,201
Studio,2023-12-01,2023-12-31,202
Studio,2024-01-01,2024-01-31,203
Studio,2024-02-01,2024-02-29,204
Studio,2024-03-01,2024-03-31,205
Studio,2024-04-01,2024-04-30,206
Studio,2024-05-01,2024-05-31,207
Studio,2024-06-01,2024-06-30,208
Studio,2024-07-01,2024-07-31,209
Studio,2024-08-01,2024-08-31,210
Studio,2024-09-01,2024-09-30,211
Studio,2024-10-01,2024-10-31,212
Studio,2024-11-01,2024-11-30,213
Studio,2024-12-01,2024-12-31,214
Studio,2025-01-01,2025-01-31,215
Studio,2025-02-01,2025-02-28,216
Studio,2025-03-01,2025-03-31,217
Studio,2025-04-01,2025-04-30,218
Studio,2025-05-01,2025-05-31,219
Studio,2025-06-01,2025-06-30,220
Studio,2025-07-01,2025-07-31,221
Studio,2025-08-01,2025-08-31,222
Studio,2025-09-01,2026-10-31,223
Clinic,2023-10-01,2023-10-31,200
Clinic,2023-11-01,2023-11-30,201
Clinic,2023-12-01,2023-12-31,202
Clinic,2024-01-01,2024-01-31,203
Clinic,2024-02-01,2024-02-29,204
Clinic,2024-03-01,2024-03-31,205
Clinic,2024-04-01,2024-04-30,206
Clinic,2024-05-01,2024-05-31,207
Clinic,2024-06-01,2024-06-30,208
Clinic,2024-07-01,2024-07-31,209
Clinic,2024-08-01,2024-08-31,210
Clinic,2024-09-01,2024-09-30,211
Clinic,2024-10-01,2024-10-31,212
Clinic,2024-11-01,2024-11-30,213
Clinic,2024-12-01,2024-12-31,214
Clinic,2025-01-01,2025-01-31,215
Clinic,2025-02-01,2025-02-28,216
Clinic,2025-03-01,2025-03-31,217
Clinic,2025-04-01,2025-04-30,218
Clinic,2025-05-01,2025-05-31,219
Clinic,2025-06-01,2025-06-30,220
Clinic,2025-07-01,2025-07-31,221
Clinic,2025-08-01,2025-08-31,222
Clinic,2025-09-01,2026-10-29,223
