site,first_day,last_day,level
Kiln,2024-01-01,2024-01-31,60
Kiln,2024-02-01,2024-02-29,80
Kiln,2024-03-01,2024-03-31,50
Kiln,2024-04-01,2024-04-30,100
Kiln,2024-05-01,2024-05-31,70
Kiln,2024-06-01,2024-06-30,90
Kiln,2024-07-01,2024-07-31,55
Kiln,2024-08-01,2024-08-31,95
Kiln,2024-09-01,2024-09-30,65
Kiln,2024-10-01,2024-10-31,85
Kiln,2024-11-01,2024-11-30,75
Kiln,2024-12-01,2024-12-31,60
Kiln,2025-01-01,2025-01-31,0
Kiln,2025-02-01,2025-02-28,70
Kiln,2025-03-01,2025-03-31,20
Kiln,2025-04-01,2025-04-30,100
Kiln,2025-05-01,2025-05-31,10
Kiln,2025-06-01,2025-06-30,30
Kiln,2025-07-01,2025-07-31,74
