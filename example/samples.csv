part,market,month,status
P1,DE,2026-01,accepted
P2,DE,2026-01,accepted
P3,DE,2026-01,accepted
P4,DE,2026-02,accepted
P5,DE,2026-02,accepted
P6,DE,2026-02,accepted
P7,DE,2026-02,accepted
P8,FR,2026-01,accepted
