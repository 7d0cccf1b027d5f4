2025-07-20,2025-07-30
2025-07-01,2025-07-01,2520: 35.2
2025-07-02,2025-07-02,1260: 22.6
2025-07-03,2025-07-03,840: 18.4
2025-07-04,2025-07-04,630: 16.3
2025-07-05,2025-07-05,504: 15.04
2025-07-06,2025-07-06,420: 14.2
2025-07-07,2025-07-07,360: 13.6
2025-07-08,2025-07-08,315: 13.15
2025-07-09,2025-07-09,280: 12.8
2025-07-10,2025-07-10,252: 12.52
2025-07-31,2025-07-31,201: 15.0
