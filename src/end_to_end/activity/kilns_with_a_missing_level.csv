site,first_day,last_day,level
No temperature,2024-01-01,2024-01-31,60
No temperature,2024-02-01,2024-02-29,80
No temperature,2024-03-01,2024-03-31,50
No temperature,2024-04-01,2024-04-30,100
No temperature,2024-05-01,2024-05-31,70
No temperature,2024-06-01,2024-06-30,90
No temperature,2024-07-01,2024-07-31,55
No temperature,2024-08-01,2024-08-31,95
No temperature,2024-09-01,2024-09-30,65
No temperature,2024-10-01,2024-10-31,85
No temperature,2024-11-01,2024-11-30,75
No temperature,2024-12-01,2024-12-31,60
No temperature,2025-01-01,2025-01-31,0
No temperature,2025-02-01,2025-02-28,70
No temperature,2025-03-01,2025-03-31,20
No temperature,2025-04-01,2025-04-30,100
No temperature,2025-05-01,2025-05-31,10
No temperature,2025-06-01,2025-06-30,30
No temperature,2025-07-01,2025-07-31,74
No level,2024-01-01,2024-01-31,60
No level,2024-02-01,2024-02-29,80
No level,2024-03-01,2024-03-31,50
No level,2024-04-01,2024-04-30,100
No level,2024-05-01,2024-05-31,70
No level,2024-06-01,2024-06-30,90
No level,2024-07-01,2024-07-31,55
No level,2024-08-01,2024-08-31,95
No level,2024-09-01,2024-09-30,65
No level,2024-10-01,2024-10-31,85
No level,2024-11-01,2024-11-30,75
No level,2024-12-01,2024-12-31,60
No level,2025-01-01,2025-01-31,0
No level,2025-02-01,2025-02-28,70
No level,2025-04-01,2025-04-30,100
No level,2025-05-01,2025-05-31,10
No level,2025-06-01,2025-06-30,30
No level,2025-07-01,2025-07-31,74
