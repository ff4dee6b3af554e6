#!/bin/sh
# Adds the library to a new project, as its users would, and calls it from there.
set -eu

library=$(cd "$(dirname "$0")/.." && pwd)
work=$(mktemp -d)
trap 'rm -rf "$work"' EXIT
cd "$work"

stet new . tool empty
stet add "$library" court/backdate
cp "$library/examples/decrease.json" "$library/examples/warnings.json" src/

cat > src/main.stet <<'END'
import json
import court/backdate { Case, CatchUpRules, CertifiedBalance, Entry, OrderId, Problem, recalculate }

const decrease: Str = embed "decrease.json"
const warnings: Str = embed "warnings.json"

fn print_schedule(case: Case) {
  result = recalculate(case) catch Problem(problem) {
    Console.print("refused: {problem}")
    return
  }

  match result.schedule {
    :settled => Console.print("settled")
    :catch_up(plan) => for each in plan.installments { Console.print("add {each.extra}") }
    :recovery(plan) => for each in plan.deductions { Console.print("deduct {each.deducted}") }
  }
}

fn main() {
  var case = json.decode_strict<Case>(decrease)
  print_schedule(case)

  // Without the last two payments, and with no interest, 604.50 is owed.
  case.payments.truncate(4)
  case.rules.yearly_interest_percent = 0
  case.rules.catch_up = CatchUpRules { months: 6, installment: 400 }
  print_schedule(case)

  case.payments.push(Entry { id: "may", date: case.filed, amount: 1 })
  print_schedule(case)

  // A caller can tell which order needs `covers`, and give it.
  case = json.decode_strict<Case>(decrease)
  case.children[1].support_starts = case.filed
  _ = recalculate(case) catch Problem(problem) {
    if problem is :missing_covers(OrderId { list: :old_orders, from }, child) {
      Console.print("is {child} covered from {from}?")
    }
  }

  case.old_orders[0].covers = ["Ana"]
  Console.print("{recalculate(case).months[2].original.support} was due in July")

  // A caller can start from a certified balance, and check against a later one.
  case = json.decode_strict<Case>(decrease)
  june = case.payments[1].date.year_month()
  case.opening_balance = CertifiedBalance { month: june, arrears: 300 }
  case.certified_balances = [CertifiedBalance { month: case.through, arrears: 200 }]
  _ = recalculate(case) catch Problem(problem) {
    if problem is :receipt_before_opening(id) { Console.print("{id} would count twice") }
  }

  case.payments.remove_range(0, 2)
  for check in recalculate(case).checks {
    if not check.agrees() { Console.print("{check.month} is out by {check.gap()}") }
  }

  // A caller can mark an expense, and see which account has it.
  case = json.decode_strict<Case>(decrease)
  case.direct_expenses[0].approved_with_change = true
  august = recalculate(case).months[3]
  for statement in [august.original, august.revised] {
    marked = statement.applications.count(each => each.receipt.approved_with_change)
    Console.print("{marked} of {statement.applications.size} marked")
  }

  // A caller can read each warning's kind and facts.
  for warning in recalculate(json.decode_strict<Case>(warnings)).warnings {
    match warning {
      :child_left_out(facts) => Console.print("{facts.from} leaves out {facts.child}")
      :ends_before_change(facts) => Console.print("{facts.child} ends on {facts.support_ends}")
      :old_order_replaced(facts) => Console.print("{facts.from} is replaced")
      :below_minimum(facts) => if facts.shortfall is some(total) {
        Console.print("{total} short from {facts.first} to {facts.last}")
      }
    }
  }
}
END

stet run > out
diff - out <<'END'
deduct 200.00
deduct 200.00
deduct 200.00
deduct 145.25
add 400.00
add 204.50
refused: two payments or expenses have the id may
is Ben covered from 2026-05-01?
600.00 was due in July
may would count twice
2026-10 is out by 16.30
0 of 1 marked
1 of 2 marked
2026-02-01 leaves out Ben
Ana ends on 2026-01-31
2026-06-01 is replaced
150.00 short from 2026-07 to 2026-07
END
