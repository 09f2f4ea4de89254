id,market,month,cost
C1,DE,2026-01,500.00
C2,DE,2026-01,400.00
C3,DE,2026-02,400.00
C4,FR,2026-01,250.50
C5,US,2026-03,1000.00
