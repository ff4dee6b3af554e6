import ./calendar { Months }
import ./samples { flat_order, month, overpaid }

// `supports` has the amount for each month from January 2027 until support ends.
fn plan_for(credit: Amount, months: Months, supports: [Amount]) -> Schedule {
  var case = overpaid()
  case.through = month("2026-12")
  case.rules.recovery = RecoveryRules { months, protected_minimum: 200 }

  var last = case.through
  for support in supports {
    last = last.plus_months(1) else panic("that's within the calendar")
    case.new_orders.push(flat_order("{last}-01", support))
  }

  case.children[0].support_ends = last.last_day()
  schedule_for(case, credit)
}

fn Schedule.amounts(self) -> List<Amount> { @deductions.map(each => each.deducted) }

test "a credit is spread evenly, and the last month takes the odd cents" {
  schedule = plan_for(100, 3, [500, 500, 500, 500])
  expect schedule.amounts() == [33.34, 33.34, 33.32]
  expect schedule.deductions.map(each => each.credit_left) == [66.66, 33.32, 0]
  expect schedule.unrecovered == 0
}

test "the protected minimum makes recovery take longer" {
  schedule = plan_for(250, 1, [300, 300, 300, 300])
  expect schedule.deductions.map(each => each.to_pay) == [200, 200, 250]
}

test "a month at or below the minimum is left alone" {
  schedule = plan_for(100, 1, [200, 150, 0, 200.01, 900])
  expect schedule.amounts() == [0.01, 99.99]
  expect schedule.deductions.map(each => each.month) == [month("2027-04"), month("2027-05")]
}

test "credit that's left when support ends is reported" {
  expect plan_for(1000, 2, [300, 250]).unrecovered == 850
  expect plan_for(1000, 2, []) == Schedule { deductions: [], unrecovered: 1000 }
}

test "a cent can be spread over any number of months" {
  expect plan_for(0.01, Int.max_value(), [500]).amounts() == [0.01]
}

test "a raised share makes up for the months that have less room" {
  expect plan_for(100, 10, [210, 150, 900, 900]).amounts() == [10, 45, 45]
  expect plan_for(100, 10, [900, 900, 900]).amounts() == [33.34, 33.34, 33.32]
}

test "the largest credit is recovered from the largest support" {
  most: Amount = 1_000_000_000_000_000
  expect plan_for(most, Int.max_value(), [most; 100]).amounts() == [10_000_000_000_000; 100]
}
