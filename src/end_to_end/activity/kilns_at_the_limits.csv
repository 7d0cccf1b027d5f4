site,first_day,last_day,level
Kiln,2024-01-01,2024-01-31,60
Kiln,2024-02-01,2024-02-29,80
Kiln,2024-03-01,2024-03-31,50
Kiln,2024-04-01,2024-04-30,100
Kiln,2024-05-01,2024-05-31,70
Kiln,2024-06-01,2024-06-30,90
Kiln,2024-07-01,2024-07-31,55
Kiln,2024-08-01,2024-08-31,95
Kiln,2024-09-01,2024-09-30,65
Kiln,2024-10-01,2024-10-31,85
Kiln,2024-11-01,2024-11-30,75
Kiln,2024-12-01,2024-12-31,60
Kiln,2025-02-01,2025-02-28,40
Kiln,2025-03-01,2025-03-31,110
Kiln,2025-04-01,2025-04-30,39.9
Kiln,2025-05-01,2025-05-31,110.1
Kiln,2025-06-01,2025-06-30,76
Kiln,2025-07-01,2025-07-31,74
Kiln on nine bills,2024-01-01,2024-01-31,60
Kiln on nine bills,2024-02-01,2024-02-29,80
Kiln on nine bills,2024-03-01,2024-03-31,50
Kiln on nine bills,2024-04-01,2024-04-30,100
Kiln on nine bills,2024-05-01,2024-05-31,70
Kiln on nine bills,2024-06-01,2024-06-30,90
Kiln on nine bills,2024-07-01,2024-07-31,55
Kiln on nine bills,2024-08-01,2024-08-31,95
Kiln on nine bills,2024-09-01,2024-09-30,65
Kiln on nine bills,2024-10-01,2024-10-31,85
Kiln on nine bills,2024-11-01,2024-11-30,75
Kiln on nine bills,2024-12-01,2024-12-31,60
Kiln on nine bills,2025-02-01,2025-02-28,40
Kiln on nine bills,2025-03-01,2025-03-31,110
Kiln on nine bills,2025-04-01,2025-04-30,39.9
Kiln on nine bills,2025-05-01,2025-05-31,110.1
Kiln on nine bills,2025-06-01,2025-06-30,76
Kiln on nine bills,2025-07-01,2025-07-31,74
Kiln on ten bills,2024-01-01,2024-01-31,60
Kiln on ten bills,2024-02-01,2024-02-29,80
Kiln on ten bills,2024-03-01,2024-03-31,50
Kiln on ten bills,2024-04-01,2024-04-30,100
Kiln on ten bills,2024-05-01,2024-05-31,70
Kiln on ten bills,2024-06-01,2024-06-30,90
Kiln on ten bills,2024-07-01,2024-07-31,55
Kiln on ten bills,2024-08-01,2024-08-31,95
Kiln on ten bills,2024-09-01,2024-09-30,65
Kiln on ten bills,2024-10-01,2024-10-31,85
Kiln on ten bills,2024-11-01,2024-11-30,75
Kiln on ten bills,2024-12-01,2024-12-31,60
Kiln on ten bills,2025-02-01,2025-02-28,40
Kiln on ten bills,2025-03-01,2025-03-31,110
Kiln on ten bills,2025-04-01,2025-04-30,39.9
Kiln on ten bills,2025-05-01,2025-05-31,110.1
Kiln on ten bills,2025-06-01,2025-06-30,76
Kiln on ten bills,2025-07-01,2025-07-31,74
