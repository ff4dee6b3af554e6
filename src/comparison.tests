import ./allocation { Debts, Split }
import ./samples { changed_to, date, entry, flat_order, month }

fn revised_nets(case: Case) -> List<Money> { compare(case).map(row => row.revised.closing.net()) }

test "a decrease turns past payments into credit" {
  rows = compare(changed_to(300))
  expect rows.map(row => row.revised.support) == [500, 500, 300, 300, 300, 300]
  expect rows.map(row => row.difference()) == [0, 0, -200, -400, -600, -800]
  expect rows[2].revised.applications[0].split
    == Split { paid: Debts { current: 300 }, surplus: 200 }
  expect rows[5].original.closing == Balance {}
}

test "an increase leaves arrears, which bear interest" {
  rows = compare(changed_to(700))
  expect rows.map(row => row.revised.interest_charged) == [0, 0, 0, 2, 4, 6]
  expect rows[5].revised.closing == Balance { arrears: 800, interest: 12 }
}

test "the order of priority changes the interest" {
  var case = changed_to(700)
  case.rules.priority = [:arrears, :interest, :current]
  expect compare(case)[5].revised.closing == Balance { arrears: 800, interest: 1 }
}

test "interest on an increase can be waived until the decision" {
  var case = changed_to(700)
  case.rules.no_extra_interest_through = month("2026-05")
  expect compare(case).map(row => row.revised.interest_charged) == [0, 0, 0, 0, 0, 6]

  // Interest on what the old order left unpaid is still charged.
  case.payments.retain(payment => payment.id != "p1")
  expect compare(case).map(row => row.revised.interest_charged) == [0, 5, 5, 5, 5, 11]
}

test "months before the filing date keep the old order" {
  var case = changed_to(200)
  case.filed = date("2026-04-21")
  expect compare(case).map(row => row.revised.support) == [500, 500, 500, 400, 200, 200]

  case.rules.proration = :whole_month
  expect compare(case).map(row => row.revised.support) == [500, 500, 500, 500, 200, 200]
}

test "a decrease frees later payments to clear older arrears, and leaves those months alone" {
  var case = changed_to(200)
  case.payments.retain(payment => payment.id != "p1")
  rows = compare(case)
  expect rows[1].revised.closing == Balance { arrears: 500, interest: 5 }
  expect rows[3].revised.applications[0].split
    == Split { paid: Debts { current: 200, arrears: 200, interest: 7 }, surplus: 93 }
}

test "receipts are applied by date, with payments first on the same day" {
  var case = changed_to(500)
  case.payments = [
    entry("c", "2026-01-20", 1),
    entry("b", "2026-01-20", 1),
    entry("a", "2026-01-31", 1),
  ]
  case.direct_expenses = [entry("fees", "2026-01-20", 1), entry("dentist", "2026-01-02", 1)]
  expect compare(case)[0].revised.applications.map(each => each.receipt.id)
    == ["dentist", "c", "b", "fees", "a"]
}

test "a payment before the first order is held as credit" {
  var case = changed_to(500)
  case.payments = [entry("early", "2025-11-30", 600)]
  case.through = month("2026-02")
  expect revised_nets(case) == [-600, -600, -100, 400]
}

test "a first order can be backdated" {
  var case = changed_to(500)
  case.old_orders = []
  case.payments = []
  case.rules.yearly_interest_percent = 0
  expect revised_nets(case) == [500, 1000, 1500, 2000]
}

test "a change that hasn't taken effect changes nothing" {
  var case = changed_to(700)
  case.new_orders = [flat_order("9999-12-31", 700)]
  expect compare(case).all(row => row.revised == row.original)
}
