{
  "children": [{"name": "Cy", "support_ends": "2034-06-30"}],
  "old_orders": [{"from": "2026-07-01", "monthly": {"undivided": 500}}],
  "new_orders": [{"from": "2026-08-01", "monthly": {"undivided": 750}}],
  "filed": "2026-09-01",
  "payments": [
    {"id": "1041", "date": "2026-07-01", "amount": 500},
    {"id": "1042", "date": "2026-08-01", "amount": 500},
    {"id": "1043", "date": "2026-10-01", "amount": 1000},
    {"id": "1044", "date": "2026-11-01", "amount": 500},
    {"id": "1045", "date": "2026-12-01", "amount": 500}
  ],
  "through": "2026-12",
  "rules": {
    "backdating": {"months_before_filing": 3},
    "proration": "whole_month",
    "priority": ["current", "interest", "arrears"],
    "yearly_interest_percent": 12,
    "no_extra_interest_through": "2026-10",
    "catch_up": {"months": 6},
    "recovery": {"months": 12, "protected_minimum": 300}
  }
}
