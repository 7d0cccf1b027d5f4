Usage, Site ,Cost,Last_Day,First_Day
 16627 ,"Library, north",4156,2026-02-28,2026-01-30
 16047 ,"Library, north",4011,2026-01-29,2025-12-30
 16683 ,"Library, north",4170,2025-12-29,2025-12-02
 19356 ,"Library, north",4839,2025-12-01,2025-10-31
 14065 ,"Library, north",3516,2025-10-30,2025-10-01
 11000 ,"Library, north",2750,2025-09-30,2025-08-31
 8669 ,"Library, north",2167,2025-08-30,2025-08-03
 9872 ,"Library, north",2468,2025-08-02,2025-07-02
 8326 ,"Library, north",2081,2025-07-01,2025-06-02
 10542 ,"Library, north",2635,2025-06-01,2025-05-02
 12347 ,"Library, north",3086,2025-05-01,2025-04-03
 20934 ,"Library, north",5233,2025-04-02,2025-03-03
 23830 ,"Library, north",5957,2025-03-02,2025-02-02
 29211 ,"Library, north",7302,2025-02-01,2024-12-31
 30190 ,"Library, north",7547,2024-12-30,2024-11-29
 18410 ,"Library, north",4602,2024-11-28,2024-11-02
 16123 ,"Library, north",4030,2024-11-01,2024-10-02
