{
  "children": [
    {"name": "Ana", "support_ends": "2026-03-31"},
    {"name": "Ben", "support_starts": "2026-02-01", "support_ends": "2044-01-31"}
  ],
  "old_orders": [{"from": "2026-01-01", "monthly": {"undivided": 500}, "covers": ["Ana"]}],
  "new_orders": [{"from": "2026-02-01", "monthly": {"by_count": [400, 700]}}],
  "filed": "2026-07-01",
  "payments": [
    {"id": "p1", "date": "2026-01-01", "amount": 500},
    {"id": "p2", "date": "2026-02-01", "amount": 500},
    {"id": "p3", "date": "2026-03-01", "amount": 500}
  ],
  "through": "2026-08",
  "rules": {
    "backdating": {"months_before_filing": 0},
    "proration": "by_day",
    "priority": ["current", "arrears", "interest"],
    "yearly_interest_percent": 6,
    "catch_up": {"months": 6},
    "recovery": {"months": 3, "protected_minimum": 200}
  }
}
