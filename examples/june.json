{
  "components": ["api", "search", "db-east", "db-west"],
  "redundant_groups": {"db": ["db-east", "db-west"]},
  "plans": {
    "business": {
      "min_notice": "72h",
      "monthly_allowance": "1h",
      "tiers": [
        {"below": 99.9, "percent_of_fee": 10},
        {"below": 99, "percent_of_fee": 25},
        {"below": 95, "percent_of_fee": 100}
      ]
    }
  },
  "customers": [
    {"id": "acme", "plan": "business", "monthly_fee": 1200.00, "depends_on": ["api", "db"]},
    {"id": "birch", "plan": "business", "monthly_fee": 450.00, "depends_on": ["search"]}
  ],
  "outages": [
    {"incident": "INC-1", "component": "db-east", "start": "2026-06-03T09:00:00Z", "end": "2026-06-03T11:00:00Z"},
    {"incident": "INC-2", "component": "db-west", "start": "2026-06-03T10:30:00Z", "end": "2026-06-03T10:50:00Z"},
    {"incident": "INC-3", "component": "api", "start": "2026-06-03T10:45:00Z", "end": "2026-06-03T11:00:00Z"},
    {"incident": "MNT-1", "component": "api", "start": "2026-06-14T02:00:00Z", "end": "2026-06-14T03:40:00Z"},
    {"incident": "MNT-2", "component": "search", "start": "2026-06-20T02:00:00Z", "end": "2026-06-20T02:20:00Z"}
  ],
  "notices": [
    {"components": ["api"], "sent": "2026-06-08T12:00:00Z", "start": "2026-06-14T02:00:00Z", "end": "2026-06-14T03:30:00Z"},
    {"components": ["search"], "sent": "2026-06-19T17:00:00Z", "start": "2026-06-20T02:00:00Z", "end": "2026-06-20T03:00:00Z"}
  ]
}
