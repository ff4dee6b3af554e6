// Tests each warning, from a whole case to its result.
import ./cases { CertifiedBalance }
import ./ledger { Balance }
import ./money { Amount }
import ./orders { Child, Order }
import ./recalculation { recalculate }
import ./results { final_balance, new_account }
import ./samples {
  date, ended_by_ruling, entry, flat_order, month, order_for, overpaid, owing, with_ben,
}

// The new account's last balance, and the warnings.
fn outcome(case: Case) -> (Balance, List<Warning>) {
  (final_balance(new_account(case)), recalculate(case).warnings)
}

fn in_credit(credit: Amount) -> Balance { Balance { credit } }

fn left_out(from: Str, child: Str) -> Warning {
  :child_left_out(ChildLeftOut { from: date(from), child })
}

fn ends_early(child: Str, support_ends: Str) -> Warning {
  :ends_before_change(EndsBeforeChange { child, support_ends: date(support_ends) })
}

fn replaced(from: Str) -> Warning { :old_order_replaced(OldOrderReplaced { from: date(from) }) }

fn below(first: Str, last: Str, shortfall: Money?) -> Warning {
  :below_minimum(BelowMinimum { first: month(first), last: month(last), shortfall })
}

test "an ordinary decrease has no warning" {
  expect outcome(overpaid()) == (in_credit(800), [])
  expect recalculate(overpaid()).schedule is :recovery(plan)
    and plan.deductions.map(each => each.deducted) == [250, 250, 250, 50]
}

test "a child whom a new order doesn't cover is left out, whatever its kind" {
  var case = with_ben([("Ana", 200)])
  expect outcome(case) == (in_credit(1600), [left_out("2026-03-01", "Ben")])

  case.new_orders = [order_for("Ana", "2026-03-01", 200)]
  expect outcome(case) == (in_credit(1600), [left_out("2026-03-01", "Ben")])

  case.new_orders[0].monthly = :by_count([200])
  expect outcome(case) == (in_credit(1600), [left_out("2026-03-01", "Ben")])
}

test "a child who's named is covered, even with 0" {
  expect outcome(with_ben([("Ana", 200), ("Ben", 0)])) == (in_credit(1600), [])
  expect outcome(with_ben([("Ana", 200), ("Ben", 300)])) == (in_credit(400), [])
}

test "one day of support under the order is enough to be left out" {
  var case = with_ben([("Ana", 200)])
  case.children[1].support_ends = date("2026-03-01")
  expect outcome(case) == (in_credit(1600), [left_out("2026-03-01", "Ben")])

  case.children[1].support_ends = date("2026-02-28")
  expect outcome(case) == (in_credit(1600), [])
}

test "an order leaves a child out only until the next one, even after the statement" {
  var case = with_ben([("Ana", 200)])
  case.new_orders.insert(0, flat_order("2030-01-01", 500))
  case.children[1].support_starts = date("2029-12-31")
  expect recalculate(case).warnings == [left_out("2026-03-01", "Ben")]

  case.children[1].support_starts = date("2030-01-01")
  expect recalculate(case).warnings == []
}

test "an order leaves a child out only from the effective date, but is named by its own" {
  var case = with_ben([("Ana", 200)])
  case.new_orders = [order_for("Ana", "2026-01-15", 200), flat_order("2026-03-02", 500)]
  expect recalculate(case).warnings == [left_out("2026-01-15", "Ben")]

  case.new_orders[1].from = date("2026-03-01")
  expect recalculate(case).warnings == []
}

test "an order is in force from its own day, even if only whole months are charged" {
  var case = with_ben([("Ana", 200)])
  case.rules.proration = :whole_month
  case.new_orders[0].from = date("2026-03-10")
  case.children[1].support_ends = date("2026-03-20")
  expect recalculate(case).warnings == [left_out("2026-03-10", "Ben")]
}

test "children who are left out come by the order's date, and then by name" {
  var case = with_ben([])
  case.children.push(Child { name: "Abe", support_ends: date("2040-01-31") })
  case.new_orders = [order_for("Ana", "2027-01-01", 200), order_for("Ana", "2026-03-01", 200)]
  expect recalculate(case).warnings == [
    left_out("2026-03-01", "Abe"),
    left_out("2026-03-01", "Ben"),
    left_out("2027-01-01", "Abe"),
    left_out("2027-01-01", "Ben"),
  ]
}

test "names sort by code point, so capitals come first" {
  var case = overpaid()
  case.children =
    ["ana", "Zoe", "Ana"].map(name => Child { name, support_ends: date("2033-06-30") })
  case.new_orders[0].covers = ["Ana"]
  expect outcome(case)
    == (in_credit(800), [left_out("2026-03-01", "Zoe"), left_out("2026-03-01", "ana")])
}

test "a ruling that ends support by an order stops at the limit on backdating" {
  expect outcome(ended_by_ruling("2033-06-30")) == (in_credit(1200), [])
  expect outcome(ended_by_ruling("9999-12-31")) == (in_credit(1200), [])
}

test "support that stops from the order's own date, but before the effective date, ends early" {
  expect outcome(ended_by_ruling("2026-01-31"))
    == (in_credit(3000), [ends_early("Ana", "2026-01-31")])
  expect outcome(ended_by_ruling("2026-04-29"))
    == (in_credit(1220), [ends_early("Ana", "2026-04-29")])
  expect recalculate(ended_by_ruling("2026-04-30")).warnings == []
  expect recalculate(ended_by_ruling("2026-01-30")).warnings == []
}

test "early ends come by date, and then by name" {
  var case = ended_by_ruling("2026-03-31")
  case.children.push(Child { name: "Abe", support_ends: date("2026-03-31") })
  case.children.push(Child { name: "Cy", support_ends: date("2026-02-28") })
  expect recalculate(case).warnings == [
    ends_early("Cy", "2026-02-28"),
    ends_early("Abe", "2026-03-31"),
    ends_early("Ana", "2026-03-31"),
  ]
}

test "a later old order is replaced, unless it's a new order too" {
  var case = overpaid()
  case.old_orders.push(flat_order("2026-05-01", 900))
  expect outcome(case) == (in_credit(800), [replaced("2026-05-01")])

  case.new_orders.push(flat_order("2026-05-01", 900))
  expect outcome(case) == (owing(200, 0), [])
}

test "an old order of the new order's own date is meant to be replaced" {
  var case = overpaid()
  case.old_orders.push(flat_order("2026-03-01", 900))
  expect outcome(case) == (in_credit(800), [])
}

test "replaced orders come by date, from before the effective date to after the statement" {
  var case = overpaid()
  case.filed = date("2026-05-01")
  case.old_orders.extend([flat_order("2031-01-01", 900), flat_order("2026-03-02", 700)])
  expect recalculate(case).warnings == [replaced("2026-03-02"), replaced("2031-01-01")]
}

// The statement runs on to August, with these payments in July and in August.
fn later_statement(july: Amount, august: Amount) -> Case {
  var case = overpaid()
  case.through = month("2026-08")
  if july > 0 { case.payments.push(entry("p7", "2026-07-05", july)) }
  if august > 0 { case.payments.push(entry("p8", "2026-08-05", august)) }
  case
}

test "a month that credit took below the minimum is short by the difference" {
  expect outcome(later_statement(0, 0)) == (Balance {}, [below("2026-07", "2026-08", 300)])
  expect outcome(later_statement(100, 150)) == (in_credit(250), [below("2026-07", "2026-07", 50)])
  expect outcome(later_statement(150, 150)) == (in_credit(300), [])
}

test "a month is never short by more than its support" {
  var case = later_statement(0, 0)
  case.rules.recovery.protected_minimum = 500
  expect outcome(case) == (Balance {}, [below("2026-07", "2026-08", 800)])
}

test "support that's left as arrears isn't short, since it's still owed" {
  var case = later_statement(0, 0)
  case.through = month("2026-09")
  expect outcome(case) == (owing(400, 0), [below("2026-07", "2026-08", 300)])
}

test "short months count from the whole of the effective date's month" {
  var case = overpaid()
  case.payments = []
  case.opening_balance = CertifiedBalance { month: month("2025-12"), credit: 1800 }
  case.filed = date("2026-03-31")
  expect recalculate(case).warnings == [below("2026-03", "2026-03", 150)]
}

// Every other month is paid twice over, and the next is left to the credit.
fn short_by_the_most(count: Size) -> Case {
  most: Amount = 1_000_000_000_000_000
  var case = overpaid()
  case.children[0].support_ends = date("2099-12-31")
  case.old_orders = [flat_order("2026-03-01", most)]
  case.new_orders = [flat_order("2026-03-01", most)]
  case.rules.recovery.protected_minimum = most
  case.payments = []
  case.through = month("2026-02")
  for at in 0..count {
    paid_in = case.through.plus_months(1) else panic("that's a month")
    for id in ["a", "b"] { case.payments.push(entry("{id}{at}", "{paid_in}-01", most)) }
    case.through = paid_in.plus_months(1) else panic("that's a month")
  }

  case
}

test "no total shortfall gets a case refused" {
  expect recalculate(short_by_the_most(92)).warnings
    == [below("2026-04", "2041-06", 92_000_000_000_000_000)]
  expect recalculate(short_by_the_most(94)).warnings == [below("2026-04", "2041-10", none)]
}
