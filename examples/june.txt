acme, 2026-06
  Availability  99.83796%
  Downtime      1h10m0s
  Excused       1h0m0s
  Tier          below 99.9%, which pays 10% of 1200.00
  Credit        120.00
Incidents responsible
  MNT-1  40m0s
  INC-1  20m0s
  INC-2  20m0s
  INC-3  15m0s
Timeline
  2026-06-03T10:30:00Z  30m0s   down
  2026-06-14T02:00:00Z  1h0m0s  maintenance, excused
  2026-06-14T03:00:00Z  30m0s   maintenance, over the allowance
  2026-06-14T03:30:00Z  10m0s   down

birch, 2026-06
  Availability  99.9537%
  Downtime      20m0s
  Excused       0s
  Tier          none
  Credit        0.00
Incidents responsible
  MNT-2  20m0s
Timeline
  2026-06-20T02:00:00Z  20m0s  down
