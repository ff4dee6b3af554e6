// Tests cases that start from a certified balance, from a whole case to its result.
import ./cases { CertifiedBalance }
import ./ledger { Balance }
import ./orders { Child, Proration }
import ./recalculation { recalculate, Recalculation }
import ./results { closings, deductions, final_balance, installments, new_account, old_account }
import ./samples { certified, date, entry, flat_order, month, opened_in_debt, owing }
import ./sketches { replace_history, Sketch }

test "both accounts open with the certified balance, and only its arrears bear interest" {
  case = opened_in_debt()
  expect recalculate(case).months.map(row => row.month)
    == month("2026-01").through(month("2026-04"))
  expect closings(old_account(case))
    == [owing(1000, 260), owing(800, 268), owing(800, 276), owing(800, 284)]
  expect closings(new_account(case))
    == [owing(1000, 260), owing(800, 268), owing(600, 274), owing(400, 278)]
  expect installments(case) == ["2026-05 339.31", "2026-06 339.30"]
}

test "an opening balance is paid in the order of priority" {
  var case = opened_in_debt()
  case.rules.priority = [:current, :interest, :arrears]
  expect final_balance(old_account(case)) == owing(1000, 90)
  expect final_balance(new_account(case)) == owing(678.70, 6.79)
}

test "an opening credit covers unpaid support" {
  var case = opened_in_debt()
  case.opening_balance = CertifiedBalance { month: month("2025-12"), credit: 500 }
  case.payments.retain(payment => payment.id != "p1")
  held = Balance { credit: 100 }
  expect closings(old_account(case)) == [owing(100, 0), held, held, held]
  expect closings(new_account(case))
    == [owing(100, 0), held, Balance { credit: 300 }, Balance { credit: 500 }]
  expect deductions(case) == ["2026-05 250.00", "2026-06 250.00"]
}

test "a waiver leaves the interest on opening arrears, and may end before the statement starts" {
  var case = opened_in_debt()
  case.new_orders = [flat_order("2026-01-01", 900)]
  case.filed = date("2026-01-01")
  case.rules.no_extra_interest_through = month("2026-03")
  expect recalculate(case).months.map(row => row.revised.interest_charged) == [10, 8, 8, 17]

  case.rules.no_extra_interest_through = month("2025-06")
  expect recalculate(case).months.map(row => row.revised.interest_charged) == [10, 13, 14, 17]
}

test "the statement starts in the next month, even if nothing is due then" {
  var case = opened_in_debt()
  case.old_orders = []
  case.payments = []
  expect closings(old_account(case))
    == [owing(1000, 260), owing(1000, 270), owing(1000, 280), owing(1000, 290)]
}

test "an order by count needs no amount up to the opening balance's month" {
  var case = opened_in_debt()
  case.children.push(Child { name: "Bo", support_ends: date("2025-12-31") })
  case.old_orders[0].monthly = :by_count([600])
  case.opening_balance = CertifiedBalance { month: month("2025-12") }
  case.payments = []
  expect final_balance(old_account(case)) == owing(2400, 36)
  expect final_balance(new_account(case)) == owing(2000, 34)
}

test "a change has to take effect after the opening balance, whatever date its order gives" {
  var case = opened_in_debt()
  case.rules.proration = each(Proration.all)
  case.new_orders[0].from = date("2025-10-01")
  case.filed = date("2026-01-01")
  expect recalculate(case).effective_date == date("2026-01-01")
  expect closings(new_account(case))
    == [owing(800, 258), owing(400, 262), owing(200, 264), owing(0, 264)]

  case.filed = date("2025-12-31")
  expect recalculate(case) fails :change_before_opening(date("2025-12-31"), month("2025-12"))

  // The earlier balance will need this payment, so it isn't the one that's objected to.
  case.payments[0].date = date("2025-12-05")
  expect recalculate(case) fails :change_before_opening(date("2025-12-31"), month("2025-12"))
}

test "a payment or an expense that the opening balance already counts is refused" {
  var case = opened_in_debt()
  case.payments[0].date = date("2025-12-31")
  expect recalculate(case) fails :receipt_before_opening("p1")

  case.payments[0].date = date("2026-01-01")
  expect closings(old_account(case)) == closings(old_account(opened_in_debt()))

  case.direct_expenses = [entry("dentist", "2025-06-10", 80)]
  expect recalculate(case) fails :receipt_before_opening("dentist")
}

test "an opening balance has to leave the statement a month" {
  var case = opened_in_debt()
  case.payments = []
  case.through = month("2026-01")
  expect closings(old_account(case)) == [owing(1600, 260)]

  case.through = month(each("2025-12", "2025-11"))
  expect recalculate(case) fails :opening_not_before_through(month("2025-12"))

  case.through = month("9999-12")
  case.opening_balance = CertifiedBalance { month: case.through }
  expect recalculate(case) fails :opening_not_before_through(case.through)
}

test "starting partway loses nothing" (sketch: Sketch) {
  whole = recalculate(sketch.to_case())
  for at, row in whole.months[..whole.months.size - 1] {
    if row.month >= whole.effective_date.year_month() { break }

    var case = sketch.to_case()
    replace_history(edit case, certified("{row.month}", row.original.closing))
    partway = recalculate(case)
    expect partway.months == whole.months[at + 1..]
    expect partway.schedule == whole.schedule
    expect partway.warnings == whole.warnings

    // Nor does it need the old orders that had been replaced by then, or warn of those.
    begun = case.old_orders.map(order => order.from).filter(from => from <= row.month.last_day())
    if begun.max() is some(from) { case.old_orders.retain(order => order.from >= from) }
    warnings = partway.warnings.filter(warning => {
      :old_order_replaced(facts) = warning else return true
      case.old_orders.any(order => order.from == facts.from)
    })

    expect recalculate(case) == Recalculation { ..partway, warnings }
  }
}

test "with no interest, an opening balance moves every later one by exactly its own amount" (
  sketch: Sketch,
) {
  var case = sketch.to_case()
  opening = case.opening_balance else return
  case.rules.yearly_interest_percent = 0
  with_it = recalculate(case).months

  case.opening_balance = CertifiedBalance { month: opening.month }
  net = opening.arrears + opening.interest - opening.credit
  for at, row in recalculate(case).months {
    expect with_it[at].original.closing.net() == row.original.closing.net() + net
    expect with_it[at].revised.closing.net() == row.revised.closing.net() + net
  }
}
