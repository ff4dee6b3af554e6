import ./cases { RecoveryRules }
import ./money { Amount }
import ./orders { Child, MissingAmount, Order }
import ./results { deductions, final_balance, new_account, supports }
import ./samples { certified, changed_to, date, entry, flat_order, month, overpaid, owing }
import ./sketches { drop_later_counts, Sketch }

fn future_payments(case: Case) -> List<Amount> {
  match recalculate(case).schedule {
    :settled => []
    :catch_up(plan) => plan.installments.map(each => each.to_pay)
    :recovery(plan) => plan.deductions.map(each => each.to_pay)
  }
}

test "an account that's paid up needs no schedule" {
  expect recalculate(changed_to(500)).schedule == :settled
}

test "an overpayment of 800 comes back without going below 150 a month" {
  expect future_payments(changed_to(300)) == [150, 150, 150, 150, 150, 250]
}

test "recovery follows later steps of the order, and stops when support ends" {
  var case = changed_to(300)
  case.new_orders.push(flat_order("2026-08-01", 400))
  case.children[0].support_ends = date("2026-09-15")
  expect future_payments(case) == [150, 150, 150]
  expect recalculate(case).schedule is :recovery(plan) and plan.unrecovered == 350
}

// What's deducted and what's unrecovered, when a credit of 800 is to be spread over 24 months.
fn slow_recovery(support_ends: Str, minimum: Amount = 150) -> (List<Amount>, Amount) {
  var case = overpaid()
  case.children[0].support_ends = date(support_ends)
  case.rules.recovery = RecoveryRules { months: 24, protected_minimum: minimum }
  :recovery(plan) = recalculate(case).schedule else panic("there's a credit")
  (plan.deductions.map(each => each.deducted), plan.unrecovered)
}

test "a credit that fits above the minimum is recovered before support ends" {
  expect slow_recovery("2026-10-31") == ([200, 200, 200, 200], 0)
}

test "a raised deduction is the smallest that makes up for a short last month" {
  expect slow_recovery("2026-10-20") == ([230.65, 230.65, 230.65, 108.05], 0)
}

test "a raised deduction still stops at the minimum" {
  expect slow_recovery("2026-10-31", minimum: 250) == ([150, 150, 150, 150], 200)
  expect slow_recovery("2026-10-15") == ([250, 250, 250, 43.55], 6.45)
}

test "an even share that recovers everything isn't raised" {
  expect slow_recovery("2033-06-30") == (List.filled(23, Amount(33.34)) + [33.18], 0)
}

test "a missing amount is refused only in a month that the even share reaches" {
  var case = overpaid()
  case.new_orders.push(Order { from: date("2026-11-01"), monthly: :by_count([]) })
  expect future_payments(case) == [150, 150, 150, 350]

  case.rules.recovery.months = 24
  expect refusal(case)
    == "by_count [] has no amount for a child count of 1, which is needed on 2026-11-01"
}

test "a missing amount is refused in any of the months to catch up, even if the debt is paid" {
  var case = overpaid()
  case.new_orders = [
    flat_order("2026-03-01", 700),
    Order { from: date("2026-10-01"), monthly: :by_count([]) },
  ]
  case.rules.catch_up.installment = 1000
  case.rules.catch_up.months = 3
  expect final_balance(new_account(case)) == owing(400, 6)
  expect recalculate(case).schedule is :catch_up(plan)
    and plan.installments.map(each => "{each.month} {each.to_pay}") == ["2026-07 1106.00"]
    and plan.remaining == Balance {}

  case.rules.catch_up.months = 4
  expect refusal(case)
    == "by_count [] has no amount for a child count of 1, which is needed on 2026-10-01"
}

test "a later statement starts the term again, unless its months are lowered" {
  var case = overpaid()
  case.rules.recovery.months = 4
  expect deductions(case)
    == ["2026-07 200.00", "2026-08 200.00", "2026-09 200.00", "2026-10 200.00"]

  case.payments.push(entry("p7", "2026-07-05", 200))
  case.through = month("2026-07")
  expect final_balance(new_account(case)) == Balance { credit: 600 }
  expect deductions(case)
    == ["2026-08 150.00", "2026-09 150.00", "2026-10 150.00", "2026-11 150.00"]

  case.rules.recovery.months = 3
  expect deductions(case) == ["2026-08 200.00", "2026-09 200.00", "2026-10 200.00"]
}

test "a payment that's made ahead of its month is credit, like any overpayment" {
  var case = overpaid()
  case.rules.recovery.months = 12
  case.payments.push(entry("july", "2026-06-30", 400))
  expect final_balance(new_account(case)) == Balance { credit: 1200 }
  expect deductions(case) == month("2026-07").through(month("2027-06")).map(each => "{each} 100.00")
  expect future_payments(case) == [300; 12]
}

test "whole months go by the 1st, even in the month of the effective date" {
  var case = overpaid()
  case.rules.proration = :whole_month
  case.filed = date("2026-03-02")
  expect recalculate(case).effective_date == date("2026-03-02")
  expect supports(new_account(case)) == [600, 600, 600, 400, 400, 400]
  expect final_balance(new_account(case)) == Balance { credit: 600 }
  expect deductions(case) == ["2026-07 250.00", "2026-08 250.00", "2026-09 100.00"]
}

test "arrears are still collected after support has ended" {
  var case = changed_to(700)
  case.rules.yearly_interest_percent = 0
  case.children[0].support_ends = date("2026-08-31")
  expect future_payments(case) == [900, 900, 200, 200]
}

test "support that never ends and leaves no room recovers nothing" {
  var case = changed_to(150)
  case.rules.proration = :whole_month
  case.children[0].support_ends = date("9999-12-31")
  expect recalculate(case).schedule
    == :recovery(recovery.Schedule { deductions: [], unrecovered: 1400 })
}

test "catching up stops where the calendar ends" {
  var case = changed_to(100)
  case.children[0].support_ends = date("9999-12-31")
  case.old_orders = []
  case.new_orders = [flat_order("9999-10-01", 100)]
  case.payments = []
  case.rules.yearly_interest_percent = 0
  case.through = month("9999-11")
  expect future_payments(case) == [300]

  case.through = month("9999-12")
  expect recalculate(case).schedule
    == :catch_up(catch_up.Schedule { installments: [], remaining: Balance { arrears: 300 } })
}

test "when a child joins, a refusal points to the old order that lacks an amount" {
  var case = changed_to(500)
  joins = date("2026-03-01")
  case.children.push(Child { name: "Ben", support_starts: joins, support_ends: date("2044-02-29") })
  case.old_orders[0].monthly = :by_count([450])
  case.old_orders[0].covers = ["Ana", "Ben"]
  case.new_orders[0].monthly = :by_count([500, 800])
  expect refusal(case)
    == "by_count [450.00] has no amount for a child count of 2, which is needed on 2026-03-01"
}

test "a case with several faults is refused for them in a fixed order" {
  var case = overpaid()
  case.rules.no_extra_interest_through = month("2026-07")
  case.children.push(case.children[0])
  case.new_orders.push(case.new_orders[0])
  case.payments.push(entry("p1", "2026-06-20", 1))
  case.children.push(Child {
    name: "Ben",
    support_starts: date("2026-02-01"),
    support_ends: date("2044-01-31"),
  })

  case.payments[2].approved_with_change = true
  case.opening_balance = certified("2026-01", Balance {})
  case.certified_balances = [certified("2026-07", Balance {})]
  expect refusal(case) == "no_extra_interest_through is after the statement's last month"

  case.rules.no_extra_interest_through = none
  expect refusal(case) == "two children are named Ana"

  _ = case.children.remove(1)
  expect refusal(case) == "two old orders, or two new orders, start on 2026-03-01"

  case.new_orders = overpaid().new_orders
  expect refusal(case) == "two payments or expenses have the id p1"

  _ = case.payments.pop()
  expect refusal(case)
    == "support for Ben starts after the old order of 2026-01-01, "
      + "so give `covers` to say whom that order is for"

  _ = case.children.pop()
  expect refusal(case) == `"p3" is a payment, so it can't be approved_with_change`

  case.payments[2].approved_with_change = false
  expect refusal(case)
    == `"p1" is dated in or before the opening balance's month, so it would count twice`

  case.opening_balance = none
  expect refusal(case) == "the certified balance for 2026-07 is after the statement's last month"

  case.certified_balances = []
  expect refusal(case) is none
}

fn refusal(case: Case) -> Text? {
  _ = recalculate(case) catch e { return "{e}" }
  none
}

test "less support never leaves the paying parent owing more, nor more support less" (
  sketch: Sketch,
) {
  var never_raised = true, never_lowered = true
  for row in recalculate(sketch.to_case()).months {
    if row.revised.support > row.original.support { never_raised = false }
    if row.revised.support < row.original.support { never_lowered = false }

    // A marked expense lowers only the new account's debt, as less support would.
    if row.revised.applications.any(each => each.receipt.approved_with_change) {
      never_lowered = false
    }

    if never_raised { expect row.difference() <= 0 }
    if never_lowered { expect row.difference() >= 0 }
  }
}

test "an amount that an order doesn't list is never guessed" (sketch: Sketch) {
  case = sketch.to_case()
  var shortened = sketch.to_case()
  for edit order in shortened.old_orders { drop_later_counts(edit order) }
  for edit order in shortened.new_orders { drop_later_counts(edit order) }

  result = recalculate(shortened) catch MissingAmount(missing) {
    expect missing.children > 1
    return
  }

  expect result == recalculate(case)
}
