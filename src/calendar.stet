// Runs of months.
must only panic explicitly

import time { YearMonth }

pub type Months = Int where it >= 1

const last_month = YearMonth { year: 9999, month: 12 }

// How many months the calendar has after this one.
pub spec fn months_left(month: YearMonth) -> Int { (9999 - month.year) * 12 + 12 - month.month }

// The `count` months that follow `month`, or as many of them as the calendar has.
pub fn months_after(month: YearMonth, count: Months) -> List<YearMonth> {
  claim result.size == min(count, months_left(month))
  claim every at, each in result { month.months_until(each) == at + 1 }

  first = month.plus_months(1) else return []
  first.through(month.plus_months(count) else last_month)
}

expect months_after(YearMonth { year: 2026, month: 11 }, 2).map(each => "{each}")
  == ["2026-12", "2027-01"]

expect months_after(YearMonth { year: 9999, month: 11 }, Int.max_value()) == [last_month]
expect months_after(last_month, 1).is_empty()
