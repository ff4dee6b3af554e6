import ./cases { Case }
import ./recalculation { recalculate, Recalculation }
import ./samples { certified, date, month, opened_in_debt, owing }
import ./sketches { BalanceSketch, Sketch }

fn verdicts(case: Case) -> List<(Bool, Money)> {
  recalculate(case).checks.map(check => (check.agrees(), check.gap()))
}

test "certified balances are checked against the old account, in month order" {
  var case = opened_in_debt()
  unchecked = recalculate(case)
  expect unchecked.checks == []

  case.certified_balances = [
    certified("2026-04", owing(900, 284)),
    certified("2026-01", owing(1000, 260)),
    certified("2026-02", owing(1000, 68)),
  ]
  checks: List<Check> = [
    Check { month: month("2026-01"), certified: owing(1000, 260), calculated: owing(1000, 260) },
    Check { month: month("2026-02"), certified: owing(1000, 68), calculated: owing(800, 268) },
    Check { month: month("2026-04"), certified: owing(900, 284), calculated: owing(800, 284) },
  ]
  expect recalculate(case) == Recalculation { ..unchecked, checks }
  expect verdicts(case) == [(true, 0), (false, 0), (false, 100)]
}

test "a balance from before the statement is compared with nothing owed" {
  var case = opened_in_debt()
  case.opening_balance = none
  case.old_orders[0].from = date("2026-01-01")
  case.certified_balances = [
    certified("2025-12", owing(1000, 250)),
    certified("2026-02", Balance { credit: 200 }),
    certified("2026-03", Balance { credit: 350 }),
  ]
  result = recalculate(case)
  expect result.months[0].month == month("2026-01")
  expect result.checks.map(check => check.calculated)
    == [Balance {}, Balance { credit: 200 }, Balance { credit: 200 }]
  expect verdicts(case) == [(false, 1250), (true, 0), (false, -150)]
}

test "a cent is a difference" {
  var case = opened_in_debt()
  case.certified_balances = [certified("2026-01", each(owing(1000.01, 260), owing(1000, 260.01)))]
  expect verdicts(case) == [(false, 0.01)]
}

fn check_months(months: [Str]) -> Recalculation {
  var case = opened_in_debt()
  case.certified_balances = months.map(each => certified(each, owing(800, 268)))
  recalculate(case)
}

test "a certified balance has to be the only one for a month of the statement" {
  expect check_months(["2026-05"]) fails :certified_after_statement(month("2026-05"))
  expect check_months(["2025-12"]) fails :certified_before_opening(month("2025-12"))
  expect check_months(["2026-01", "2019-07"]) fails :certified_before_opening(month("2019-07"))
  expect check_months(["2026-02", "2026-02"]) fails :repeated_certified_month(month("2026-02"))
  expect check_months(["2026-02", "2026-04", "2026-02"]) fails :repeated_certified_month(
    month("2026-02")
  )
}

type MonthsAgo = Int where 0 <= it <= 30

test "certified balances are each checked, and change nothing else" (
  sketch: Sketch,
  balances: Map<MonthsAgo, BalanceSketch>,
) {
  var case = sketch.to_case()
  unchecked = recalculate(case)
  for months_ago, balance in balances {
    period = case.through.plus_months(-months_ago) else panic("that's a month")
    if case.opening_balance is some(opening) and period <= opening.month { continue }
    case.certified_balances.push(balance.certified_for(period))
  }

  checks = case.certified_balances.sorted_by(each => each.month).map(each => Check {
    month: each.month,
    certified: Balance { arrears: each.arrears, interest: each.interest, credit: each.credit },
    calculated: unchecked.months.first_where(row => row.month == each.month)?.original.closing
      else Balance {},
  })

  expect recalculate(case) == Recalculation { ..unchecked, checks }
}
