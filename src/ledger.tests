import ./samples { current_first }

fn payment(amount: Amount) -> Receipt {
  Receipt { id: "p", source: :payment, date: Date { year: 2026, month: 1, day: 5 }, amount }
}

test "unpaid support becomes arrears, and bears no interest in its own month" {
  statement = run_month(Balance {}, 500, [payment(200)], current_first, 12)
  expect statement.closing == Balance { arrears: 300 }
}

test "interest is charged on the arrears that remain, and not on interest" {
  opening = Balance { arrears: 1000, interest: 400 }
  statement = run_month(opening, 500, [payment(700)], current_first, 12)
  expect statement.interest_charged == 8
  expect statement.closing == Balance { arrears: 800, interest: 408 }
}

test "each receipt meets what the earlier ones left" {
  opening = Balance { arrears: 100, interest: 10 }
  statement = run_month(opening, 500, [payment(450), payment(200)], current_first, 12)
  expect statement.applications.map(each => each.split) == [
    Split { paid: Debts { current: 450 }, surplus: 0 },
    Split { paid: Debts { current: 50, arrears: 100, interest: 10 }, surplus: 40 },
  ]
  expect statement.closing == Balance { credit: 40 }
}

test "credit covers a shortfall before any arrears arise" {
  covered = run_month(Balance { credit: 400 }, 500, [payment(200)], current_first, 12)
  expect (covered.credit_used, covered.closing) == (300, Balance { credit: 100 })

  short = run_month(Balance { credit: 400 }, 500, [], current_first, 12)
  expect (short.credit_used, short.closing) == (400, Balance { arrears: 100 })
}

test "half a cent of interest rounds up" {
  expect monthly_interest(0.49, 12) == 0
  expect monthly_interest(0.50, 12) == 0.01
  expect monthly_interest(1000, 7.125) == 5.94
}

test "a balance that's too large to hold is refused" {
  huge: Amount = 1_000_000_000_000_000
  expect run_month(Balance { arrears: huge }, 1, [], current_first, 0) fails money.TooLarge {}
  expect run_month(
    Balance { credit: huge },
    0,
    [payment(1)],
    current_first,
    0,
  ) fails money.TooLarge {}
  expect monthly_interest(huge, 2_400) fails money.TooLarge {}
  expect monthly_interest(huge, 1_000_000) fails money.TooLarge {}
}
