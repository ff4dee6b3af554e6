import ./orders { Child, Order }
import ./samples { changed_to, date, flat_order, month, overpaid }

fn future_payments(case: Case) -> List<Amount> {
  match recalculate(case).schedule {
    :settled => []
    :catch_up(plan) => plan.installments.map(each => each.to_pay)
    :recovery(plan) => plan.deductions.map(each => each.to_pay)
  }
}

test "an account that's paid up needs no schedule" {
  expect recalculate(changed_to(500)).schedule == :settled
}

test "an overpayment of 800 comes back without going below 150 a month" {
  expect future_payments(changed_to(300)) == [150, 150, 150, 150, 150, 250]
}

test "recovery follows later steps of the order, and stops when support ends" {
  var case = changed_to(300)
  case.new_orders.push(flat_order("2026-08-01", 400))
  case.children[0].support_ends = date("2026-09-15")
  expect future_payments(case) == [150, 150, 150]
  expect recalculate(case).schedule is :recovery(plan) and plan.unrecovered == 350
}

// What's deducted and what's unrecovered, when a credit of 800 is to be spread over 24 months.
fn slow_recovery(support_ends: Str, minimum: Amount = 150) -> (List<Amount>, Amount) {
  var case = overpaid()
  case.children[0].support_ends = date(support_ends)
  case.rules.recovery = recovery.Rules { months: 24, protected_minimum: minimum }
  :recovery(plan) = recalculate(case).schedule else panic("there's a credit")
  (plan.deductions.map(each => each.deducted), plan.unrecovered)
}

test "a credit that fits above the minimum is recovered before support ends" {
  expect slow_recovery("2026-10-31") == ([200, 200, 200, 200], 0)
}

test "a raised deduction is the smallest that makes up for a short last month" {
  expect slow_recovery("2026-10-20") == ([230.65, 230.65, 230.65, 108.05], 0)
}

test "a raised deduction still stops at the minimum" {
  expect slow_recovery("2026-10-31", minimum: 250) == ([150, 150, 150, 150], 200)
  expect slow_recovery("2026-10-15") == ([250, 250, 250, 43.55], 6.45)
}

test "an even share that recovers everything isn't raised" {
  expect slow_recovery("2033-06-30") == (List.filled(23, Amount(33.34)) + [33.18], 0)
}

test "a missing amount is refused only in a month that the even share reaches" {
  var case = overpaid()
  case.new_orders.push(Order { from: date("2026-11-01"), monthly: :by_count([]) })
  expect future_payments(case) == [150, 150, 150, 350]

  case.rules.recovery.months = 24
  expect refusal(case)
    == "by_count [] has no amount for a child count of 1, which is needed on 2026-11-01"
}

test "arrears are still collected after support has ended" {
  var case = changed_to(700)
  case.rules.yearly_interest_percent = 0
  case.children[0].support_ends = date("2026-08-31")
  expect future_payments(case) == [900, 900, 200, 200]
}

test "support that never ends and leaves no room recovers nothing" {
  var case = changed_to(150)
  case.rules.proration = :whole_month
  case.children[0].support_ends = date("9999-12-31")
  expect recalculate(case).schedule
    == :recovery(recovery.Schedule { deductions: [], unrecovered: 1400 })
}

test "catching up stops where the calendar ends" {
  var case = changed_to(100)
  case.children[0].support_ends = date("9999-12-31")
  case.old_orders = []
  case.new_orders = [flat_order("9999-10-01", 100)]
  case.payments = []
  case.rules.yearly_interest_percent = 0
  case.through = month("9999-11")
  expect future_payments(case) == [300]

  case.through = month("9999-12")
  expect recalculate(case).schedule
    == :catch_up(catch_up.Schedule { installments: [], remaining: Balance { arrears: 300 } })
}

test "when a child joins, a refusal points to the old order that lacks an amount" {
  var case = changed_to(500)
  joins = date("2026-03-01")
  case.children.push(Child { name: "Ben", support_starts: joins, support_ends: date("2044-02-29") })
  case.old_orders[0].monthly = :by_count([450])
  case.old_orders[0].covers = ["Ana", "Ben"]
  case.new_orders[0].monthly = :by_count([500, 800])
  expect refusal(case)
    == "by_count [450.00] has no amount for a child count of 2, which is needed on 2026-03-01"
}

fn refusal(case: Case) -> Text? {
  _ = recalculate(case) catch e { return "{e}" }
  none
}
