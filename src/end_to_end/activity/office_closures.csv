site,first_day,last_day,level
Office,2000-01-01,2025-12-18,1
Office,2025-12-19,2026-01-01,0
Office,2026-01-02,9999-12-31,1
Office on three bills,2000-01-01,2025-12-18,1
Office on three bills,2025-12-19,2026-01-01,0
Office on three bills,2026-01-02,9999-12-31,1
Office on two bills,2000-01-01,2025-12-18,1
Office on two bills,2025-12-19,2026-01-01,0
Office on two bills,2026-01-02,9999-12-31,1
Office on half days,2000-01-01,2025-09-30,1
Office on half days,2025-10-01,2026-12-31,0.5
