{
  "children": [
    {"name": "Ana", "support_ends": "2026-01-31"},
    {"name": "Ben", "support_ends": "2035-06-30"},
    {"name": "Cy", "support_ends": "2036-06-30"}
  ],
  "old_orders": [
    {"from": "2026-01-01", "monthly": {"undivided": 600}},
    {"from": "2026-06-01", "monthly": {"undivided": 900}}
  ],
  "new_orders": [{"from": "2026-02-01", "monthly": {"per_child": {"Cy": 400}}}],
  "filed": "2026-05-01",
  "payments": [
    {"id": "p1", "date": "2026-01-05", "amount": 600},
    {"id": "p2", "date": "2026-02-05", "amount": 600},
    {"id": "p3", "date": "2026-03-05", "amount": 600},
    {"id": "p4", "date": "2026-04-05", "amount": 600},
    {"id": "p5", "date": "2026-05-05", "amount": 600},
    {"id": "p6", "date": "2026-06-05", "amount": 600}
  ],
  "through": "2026-07",
  "rules": {
    "backdating": {"months_before_filing": 0},
    "proration": "by_day",
    "priority": ["current", "arrears", "interest"],
    "yearly_interest_percent": 12,
    "catch_up": {"months": 4},
    "recovery": {"months": 2, "protected_minimum": 150}
  }
}
