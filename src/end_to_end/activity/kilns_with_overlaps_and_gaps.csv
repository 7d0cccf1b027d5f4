site,first_day,last_day,level
Overlap,2024-01-01,2024-01-31,60
Overlap,2024-02-01,2024-02-29,80
Overlap,2024-03-01,2024-03-31,50
Overlap,2024-03-31,2024-04-30,100
Overlap,2024-05-01,2024-05-31,70
Overlap,2024-06-01,2024-06-30,90
Overlap,2024-07-01,2024-07-31,55
Overlap,2024-08-01,2024-08-31,95
Overlap,2024-09-01,2024-09-30,65
Overlap,2024-10-01,2024-10-31,85
Overlap,2024-11-01,2024-11-30,75
Overlap,2024-12-01,2024-12-31,60
Overlap,2025-02-01,2025-02-28,40
Overlap,2025-03-01,2025-03-31,110
Overlap,2025-04-01,2025-04-30,39.9
Overlap,2025-05-01,2025-05-31,110.1
Overlap,2025-06-01,2025-06-30,76
Overlap,2025-07-01,2025-07-31,74
Gap,2024-01-01,2024-01-31,60
Gap,2024-02-01,2024-02-29,80
Gap,2024-03-01,2024-03-31,50
Gap,2024-04-01,2024-04-30,100
Gap,2024-05-01,2024-05-31,70
Gap,2024-06-01,2024-06-28,90
Gap,2024-07-01,2024-07-31,55
Gap,2024-08-01,2024-08-31,95
Gap,2024-09-01,2024-09-30,65
Gap,2024-10-01,2024-10-31,85
Gap,2024-11-01,2024-11-30,75
Gap,2024-12-01,2024-12-31,60
Gap,2025-02-01,2025-02-28,40
Gap,2025-03-01,2025-03-31,110
Gap,2025-04-01,2025-04-28,39.9
Gap,2025-05-01,2025-05-31,110.1
Gap,2025-06-01,2025-06-30,76
Gap,2025-07-01,2025-07-31,74
Both,2024-01-01,2024-01-31,60
Both,2024-02-01,2024-02-29,80
Both,2024-03-01,2024-03-31,50
Both,2024-03-31,2024-04-30,100
Both,2024-05-01,2024-05-31,70
Both,2024-06-01,2024-06-30,90
Both,2024-07-01,2024-07-31,55
Both,2024-08-01,2024-08-31,95
Both,2024-09-01,2024-09-30,65
Both,2024-10-01,2024-10-31,85
Both,2024-11-01,2024-11-30,75
Both,2024-12-01,2024-12-31,60
Both,2025-02-01,2025-02-28,40
Both,2025-03-01,2025-03-31,110
Both,2025-04-01,2025-04-30,39.9
Both,2025-05-01,2025-05-31,110.1
Both,2025-06-01,2025-06-30,76
Both,2025-07-01,2025-07-31,74
Kiln,2024-01-01,2024-01-31,60
Kiln,2024-02-01,2024-02-29,80
Kiln,2024-03-01,2024-03-31,50
Kiln,2024-04-01,2024-04-30,100
Kiln,2024-05-01,2024-05-31,70
Kiln,2024-06-01,2024-06-30,90
Kiln,2024-07-01,2024-07-31,55
Kiln,2024-08-01,2024-08-31,95
Kiln,2024-09-01,2024-09-30,65
Kiln,2024-10-01,2024-10-31,85
Kiln,2024-11-01,2024-11-30,75
Kiln,2024-12-01,2024-12-31,60
Kiln,2025-02-01,2025-02-28,40
Kiln,2025-03-01,2025-03-31,110
Kiln,2025-04-01,2025-04-30,39.9
Kiln,2025-05-01,2025-05-31,110.1
Kiln,2025-06-01,2025-06-30,76
Kiln,2025-07-01,2025-07-31,74
Klin,2024-01-01,2024-12-31,1
