{
  "children": [{"name": "Ana", "support_ends": "2033-06-30"}],
  "old_orders": [{"from": "2018-03-01", "monthly": {"undivided": 600}}],
  "new_orders": [{"from": "2026-03-01", "monthly": {"undivided": 400}}],
  "filed": "2026-03-01",
  "opening_balance": {"month": "2025-12", "arrears": 1000, "interest": 250},
  "payments": [
    {"id": "p1", "date": "2026-01-05", "amount": 600},
    {"id": "p2", "date": "2026-02-05", "amount": 800},
    {"id": "p3", "date": "2026-03-05", "amount": 600},
    {"id": "p4", "date": "2026-04-05", "amount": 600}
  ],
  "direct_expenses": [
    {"id": "fees", "date": "2026-03-20", "amount": 300, "approved_with_change": true}
  ],
  "certified_balances": [{"month": "2026-04", "arrears": 800, "interest": 284}],
  "through": "2026-04",
  "rules": {
    "backdating": {"months_before_filing": 0},
    "proration": "by_day",
    "priority": ["current", "arrears", "interest"],
    "yearly_interest_percent": 12,
    "catch_up": {"months": 2},
    "recovery": {"months": 2, "protected_minimum": 150}
  }
}
