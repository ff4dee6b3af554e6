// The sample cases that the tests share, and helpers to build others.
import json
import time { Date, YearMonth }
import ./allocation { Priority }
import ./cases { Case, CatchUpRules, CertifiedBalance, Entry, RecoveryRules, Rules }
import ./ledger { Balance }
import ./money { Amount }
import ./orders { Child, Order }

pub const current_first: Priority = [:current, :arrears, :interest]

pub fn date(text: Str) -> Date { Date.read(text) else panic("that isn't a date") }

pub fn month(text: Str) -> YearMonth { YearMonth.read(text) else panic("that isn't a month") }

pub fn flat_order(from: Str, amount: Amount) -> Order {
  Order { from: date(from), monthly: :undivided(amount) }
}

pub fn order_for(name: Str, from: Str, amount: Amount) -> Order {
  Order { ..flat_order(from, amount), covers: [name] }
}

pub fn entry(id: Str, on: Str, amount: Amount) -> Entry { Entry { id, date: date(on), amount } }

pub fn owing(arrears: Amount, interest: Amount) -> Balance { Balance { arrears, interest } }

pub fn certified(at_end_of: Str, balance: Balance) -> CertifiedBalance {
  Balance { arrears, interest, credit } = balance
  CertifiedBalance { month: month(at_end_of), arrears, interest, credit }
}

const opening_balance_json: Str = embed "../examples/opening_balance.json"

// 1,000 of arrears and 250 of interest stood at the end of 2025. Support of 600 was paid from
// January to April, with 200 more in February, and is lowered to 400 with effect from March.
pub fn opened_in_debt() -> Case { json.decode_strict<Case>(opening_balance_json) }

const approved_with_change_json: Str = embed "../examples/approved_with_change.json"

// The same, with fees of 300 on March 20 that were approved with the change. The agency has
// certified April's balance without them.
pub fn with_marked_fees() -> Case { json.decode_strict<Case>(approved_with_change_json) }

// Support of 500 was paid in full from January to June, and is changed with effect from March.
pub fn changed_to(amount: Amount) -> Case {
  Case {
    children: [Child { name: "Ana", support_ends: date("2027-12-31") }],
    old_orders: [flat_order("2026-01-01", 500)],
    new_orders: [flat_order("2026-03-01", amount)],
    filed: date("2026-03-01"),
    payments: List.filled_by(6, i => entry("p{i + 1}", "2026-0{i + 1}-05", 500)),
    through: month("2026-06"),
    rules: Rules {
      backdating: :months_before_filing(0),
      proration: :by_day,
      priority: current_first,
      yearly_interest_percent: 12,
      catch_up: CatchUpRules { months: 4 },
      recovery: RecoveryRules { months: 4, protected_minimum: 150 },
    },
  }
}

// Support of 600 was paid in full from January to June, and is lowered to 400 with effect from
// March. That leaves a credit of 800.
pub fn overpaid() -> Case {
  var case = changed_to(400)
  case.children[0].support_ends = date("2033-06-30")
  case.old_orders = [flat_order("2026-01-01", 600)]
  for edit payment in case.payments { payment.amount = 600 }
  case.rules.recovery.months = 2
  case
}

// The same, but the old order is 300 each for Ana and Ben, and the new one has just these amounts.
pub fn with_ben(amounts: [(Text, Amount)]) -> Case {
  var case = overpaid()
  case.children.push(Child { name: "Ben", support_ends: date("2035-06-30") })
  case.old_orders[0].monthly = :per_child(Map.of_pairs([("Ana", 300), ("Ben", 300)]))
  case.new_orders[0].monthly = :per_child(Map.of_pairs(amounts))
  case
}

// A ruling ends support after January, but it was filed for on May 1 and can't reach further back.
pub fn ended_by_ruling(support_ends: Str) -> Case {
  var case = overpaid()
  case.children[0].support_ends = date(support_ends)
  case.new_orders = [flat_order("2026-02-01", 0)]
  case.filed = date("2026-05-01")
  case
}
