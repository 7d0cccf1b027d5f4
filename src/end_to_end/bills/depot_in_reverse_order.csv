Site,Estimated,First_Day,Last_Day,Usage
Depot,yes,2026-10-02,2026-10-31,11810
Depot,,2026-08-30,2026-10-01,2935
Depot,No,2026-08-03,2026-08-29,1609
Depot,no,2026-07-01,2026-08-02,1625
Depot,,2026-06-02,2026-06-30,2649
Depot,No,2026-05-01,2026-06-01,6298
Depot,no,2026-03-30,2026-04-30,12820
Depot,,2026-03-04,2026-03-29,12234
Depot, Yes ,2026-01-31,2026-03-03,35081
Depot,yes,2025-12-31,2026-01-30,43307
Depot,,2025-11-28,2025-12-30,25312
Depot,No,2025-10-31,2025-11-27,15102
Depot,no,2025-10-01,2025-10-30,13055
Depot,,2025-08-30,2025-09-30,3633
Depot,No,2025-08-01,2025-08-29,2546
Depot,no,2025-07-01,2025-07-31,2406
Depot,,2025-06-03,2025-06-30,1821
Depot,No,2025-05-04,2025-06-02,2525
Depot,no,2025-04-02,2025-05-03,9698
Depot,,2025-03-04,2025-04-01,23748
Depot,No,2025-01-29,2025-03-03,61426
Depot,yes,2024-12-30,2025-01-28,38799
Depot,YES,2024-12-01,2024-12-29,20010
Depot,No,2024-10-31,2024-11-30,29379
Depot,no,2024-10-03,2024-10-30,12878
Depot,,2024-08-31,2024-10-02,3706
Depot,No,2024-08-03,2024-08-30,3088
Depot,no,2024-07-02,2024-08-02,3339
Depot,,2024-06-03,2024-07-01,1704
Depot,No,2024-05-02,2024-06-02,4337
Depot,no,2024-04-03,2024-05-01,12031
Depot,,2024-03-03,2024-04-02,28282
Depot,No,2024-02-03,2024-03-02,36735
Depot,yes,2024-01-02,2024-02-02,59114
Depot,YES,2023-11-30,2024-01-01,26374
Depot, Yes ,2023-11-03,2023-11-29,22612
Depot,no,2023-10-03,2023-11-02,12910
