{
  "children": [
    {"name": "Ana", "support_ends": "2026-09-15"},
    {"name": "Ben", "support_ends": "2031-02-28"}
  ],
  "old_orders": [{"from": "2026-05-01", "monthly": {"by_count": [600, 900]}}],
  "new_orders": [{"from": "2026-06-01", "monthly": {"per_child": {"Ana": 250, "Ben": 400}}}],
  "filed": "2026-07-01",
  "payments": [
    {"id": "may", "date": "2026-05-03", "amount": 900},
    {"id": "jun", "date": "2026-06-03", "amount": 600},
    {"id": "jul", "date": "2026-07-03", "amount": 900},
    {"id": "aug", "date": "2026-08-03", "amount": 900},
    {"id": "sep", "date": "2026-09-03", "amount": 750},
    {"id": "oct", "date": "2026-10-03", "amount": 600}
  ],
  "direct_expenses": [{"id": "dentist", "date": "2026-08-20", "amount": 120.50}],
  "through": "2026-10",
  "rules": {
    "backdating": {"months_before_filing": 0},
    "proration": "by_day",
    "priority": ["current", "arrears", "interest"],
    "yearly_interest_percent": 6,
    "catch_up": {"months": 6},
    "recovery": {"months": 3, "protected_minimum": 200}
  }
}
