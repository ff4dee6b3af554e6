// Tests expenses that are marked as approved with the change, from a whole case to its result.
import ./allocation { Debts, Split }
import ./cases { Case }
import ./ledger { Balance, Statement }
import ./money { Money }
import ./problems { Problem }
import ./recalculation { recalculate }
import ./results { closings, deductions, installments, new_account, old_account }
import ./samples {
  certified, date, entry, flat_order, month, opened_in_debt, owing, with_marked_fees,
}
import ./sketches { Sketch }

// Each account has a statement for January, February, March and April.
fn closings_from_march(account: [Statement]) -> List<Balance> { closings(account[2..]) }

fn ids(statement: Statement) -> List<Text> { statement.applications.map(each => each.receipt.id) }

fn splits(statement: Statement) -> List<Split> { statement.applications.map(each => each.split) }

fn paying(paid: Debts) -> Split { Split { paid, surplus: 0 } }

test "a marked expense counts in the new account alone, so the agency's balance agrees" {
  case = with_marked_fees()
  expect old_account(case) == old_account(opened_in_debt())
  expect closings_from_march(old_account(case)) == [owing(800, 276), owing(800, 284)]
  expect closings_from_march(new_account(case)) == [owing(300, 271), owing(100, 272)]
  expect recalculate(case).checks.map(check => check.agrees()) == [true]
  expect installments(case) == ["2026-05 186.00", "2026-06 186.00"]
}

test "an expense that isn't marked counts in both accounts" {
  var case = with_marked_fees()
  case.direct_expenses = [entry("fees", "2026-03-20", 300)]
  expect old_account(case)[3].closing == owing(500, 278)
  expect recalculate(case).checks.map(check => check.gap()) == [306]

  var marked = recalculate(with_marked_fees())
  marked.months[2].revised.applications[1].receipt.approved_with_change = false
  expect new_account(case) == marked.months.map(row => row.revised)
  expect recalculate(case).schedule == marked.schedule
}

test "a marked expense that comes first frees a payment for arrears" {
  var case = with_marked_fees()
  case.direct_expenses[0].date = date("2026-03-02")
  expect old_account(case) == old_account(with_marked_fees())
  expect closings_from_march(new_account(case)) == [owing(300, 271), owing(100, 272)]
  expect splits(new_account(case)[2])
    == [paying(Debts { current: 300 }), paying(Debts { current: 100, arrears: 500 })]
}

test "a marked expense can clear the debt and become credit" {
  var case = with_marked_fees()
  case.direct_expenses[0].date = date("2026-04-10")
  case.direct_expenses[0].amount = 1500
  expect old_account(case) == old_account(with_marked_fees())

  april = new_account(case)[3]
  expect splits(april)[1] == Split { paid: Debts { arrears: 400, interest: 274 }, surplus: 826 }
  expect april.closing == Balance { credit: 826 }
  expect deductions(case) == ["2026-05 250.00", "2026-06 250.00", "2026-07 250.00", "2026-08 76.00"]
}

test "the old account still applies an unmarked expense of the same day" {
  var case = with_marked_fees()
  case.direct_expenses.push(entry("coat", "2026-03-20", 100))
  before = old_account(case)
  after = new_account(case)
  expect ids(before[2]) == ["p3", "coat"]
  expect ids(after[2]) == ["p3", "fees", "coat"]
  expect splits(before[2]).last() == paying(Debts { arrears: 100 })
  expect splits(after[2]).last() == paying(Debts { arrears: 100 })
  expect (before[3].closing, after[3].closing) == (owing(700, 282), owing(0, 270))
}

test "a waiver's cap is the old account's interest without the marked expense" {
  var case = with_marked_fees()
  case.new_orders = [flat_order("2026-03-01", 900)]
  case.direct_expenses[0].amount = 200
  case.rules.no_extra_interest_through = month("2026-04")
  expect old_account(case) == old_account(with_marked_fees())
  expect splits(new_account(case)[2])[1] == paying(Debts { current: 200 })
  expect closings_from_march(new_account(case)) == [owing(900, 276), owing(1200, 284)]
}

test "a marked expense may be on any day of the effective date's month" {
  var case = with_marked_fees()
  case.filed = date("2026-03-31")
  case.direct_expenses[0].date = date("2026-03-01")
  expect ids(old_account(case)[2]) == ["p3"]
  expect ids(new_account(case)[2]) == ["fees", "p3"]
}

test "a payment can't be marked" {
  var case = with_marked_fees()
  case.payments[2].approved_with_change = true
  expect recalculate(case) fails :marked_payment("p3")
}

test "a marked expense can't be in a month before the change, whatever date the order gives" {
  var case = with_marked_fees()
  case.direct_expenses[0].date = date("2026-02-28")
  expect recalculate(case) fails :marked_before_change("fees", date("2026-03-01"))

  // The local rules move the change to the filing date, which may be after the statement.
  case = with_marked_fees()
  case.filed = date(each("2026-04-01", "9999-12-31"))
  expect recalculate(case) fails :marked_before_change("fees", case.filed)
}

test "an opening balance isn't said to count a marked expense" {
  var case = with_marked_fees()
  case.direct_expenses[0].date = date("2025-12-31")
  expect recalculate(case) fails :marked_before_change("fees", date("2026-03-01"))
}

test "marked expenses leave the old account and its check alone, and are worth their full amount" (
  sketch: Sketch,
) {
  var case = sketch.to_case()
  case.certified_balances = [certified("{case.through}", owing(800, 284))]
  after = recalculate(case)
  marked = case.direct_expenses.filter(each => each.approved_with_change)

  case.direct_expenses.retain(each => not each.approved_with_change)
  before = recalculate(case)
  expect after.months.map(row => row.original) == before.months.map(row => row.original)
  expect after.checks == before.checks

  // The paying parent gains what they spent, and no more but for the interest that it spares them.
  var spared: Money = 0
  for at, row in after.months {
    without = before.months[at].revised
    expect row.revised.interest_charged <= without.interest_charged
    spared += without.interest_charged - row.revised.interest_charged
    spent =
      marked.filter(each => each.date.year_month() <= row.month).sum(each => each.amount.units)
    expect row.revised.closing.net() == without.closing.net() - Money.units(spent) - spared
  }
}

test "marking any expense is refused, or changes nothing in the new account but the mark" (
  sketch: Sketch,
  position: u8,
) {
  var case = sketch.to_case()
  if case.direct_expenses.is_empty() { return }
  case.rules.no_extra_interest_through = none  // Its cap comes from the old account.
  before = recalculate(case)

  at = Int(position) % case.direct_expenses.size
  case.direct_expenses[at].approved_with_change = true
  expense = case.direct_expenses[at]
  is_early = expense.date.year_month() < before.effective_date.year_month()
  after = recalculate(case) catch Problem(problem) {
    expect is_early and problem == :marked_before_change(expense.id, before.effective_date)
    return
  }

  expect not is_early
  expect after.months.map(row => (splits(row.revised), row.revised.closing))
    == before.months.map(row => (splits(row.revised), row.revised.closing))
  expect after.schedule == before.schedule
}
