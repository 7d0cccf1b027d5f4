Level,Site,What,First_Day,Last_Day
0, School ,holiday,2026-07-20,2026-08-21
1, School ,term,2026-06-01,2026-07-19
0, School ,holiday,2026-05-27,2026-05-31
1, School ,term,2026-04-18,2026-05-26
0, School ,holiday,2026-04-03,2026-04-17
1, School ,term,2026-02-22,2026-04-02
0, School ,holiday,2026-02-15,2026-02-21
1, School ,term,2026-01-04,2026-02-14
0, School ,holiday,2025-12-19,2026-01-03
1, School ,term,2025-11-01,2025-12-18
0, School ,holiday,2025-10-25,2025-10-31
1, School ,term,2025-09-03,2025-10-24
0, School ,holiday,2025-07-20,2025-09-02
1, School ,term,2025-06-01,2025-07-19
0, School ,holiday,2025-05-27,2025-05-31
1, School ,term,2025-04-18,2025-05-26
0, School ,holiday,2025-04-03,2025-04-17
1, School ,term,2025-02-22,2025-04-02
0, School ,holiday,2025-02-15,2025-02-21
1, School ,term,2025-01-04,2025-02-14
0, School ,holiday,2024-12-19,2025-01-03
1, School ,term,2024-11-01,2024-12-18
0, School ,holiday,2024-10-25,2024-10-31
1, School ,term,2024-09-03,2024-10-24
0, School ,holiday,2024-07-24,2024-09-02
