import ./calendar { Months, months_after }
import ./samples { current_first, month }

const interest_before_arrears: Priority = [:current, :interest, :arrears]

fn future(count: Months) -> List<FutureMonth> {
  months_after(month("2026-12"), count).map(each => FutureMonth { month: each, support: 500 })
}

fn Schedule.extras(self) -> List<Amount> { @installments.map(each => each.extra) }

test "a debt is spread evenly, and the last month takes the odd cents" {
  schedule = plan(Balance { arrears: 100 }, none, future(3), current_first, 0)
  expect schedule.installments.map(each => each.to_pay) == [533.34, 533.34, 533.32]
}

test "the installment allows for the interest still to come" {
  // After 502.49, the 497.51 that's left bears 4.98 of interest.
  schedule = plan(Balance { arrears: 1000 }, none, future(2), current_first, 12)
  expect schedule.extras() == [502.49, 502.49]
  expect schedule.installments[0].closing == Balance { arrears: 497.51, interest: 4.98 }
}

test "a fixed installment stops when the debt is paid" {
  schedule = plan(Balance { arrears: 200, interest: 50 }, 100, future(12), current_first, 0)
  expect schedule.extras() == [100, 100, 50]
  expect schedule.remaining == Balance {}
}

test "an installment below the interest leaves a larger debt, which is reported" {
  schedule =
    plan(Balance { arrears: 10_000, interest: 500 }, 60, future(12), interest_before_arrears, 12)
  expect schedule.remaining == Balance { arrears: 10_000, interest: 980 }
}

type Count = Int where 1 <= it <= 24
type Owed = Money where 0.01 <= it <= 100_000
type Percent = Rate where it <= 30

test "a cent less wouldn't clear the debt in time" (
  arrears: Owed,
  interest: Owed?,
  count: Count,
  rate: Percent,
  pays_interest_sooner: Bool,
) {
  debt = Balance { arrears, interest: interest else 0 }
  priority = if pays_interest_sooner { interest_before_arrears } else { current_first }
  schedule = plan(debt, none, future(count), priority, rate)
  expect schedule.remaining == Balance {}
  expect plan(debt, schedule.extras()[0] - 0.01, future(count), priority, rate).remaining.net() > 0
}
