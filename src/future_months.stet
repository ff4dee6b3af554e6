// The months after the statement, which both kinds of schedule plan for.
must only panic explicitly

import time { YearMonth }
import ./calendar
import ./cases { Case }
import ./money { Amount }

pub data FutureMonth { month: YearMonth, support: Amount }

// Each month's support in cents.
pub spec fn supports_in(future: [FutureMonth]) -> [Int] { future.map(each => each.support.units) }

// The months come straight after this one, in order and with no gaps.
pub spec fn run_on_from(month: YearMonth, future: [FutureMonth]) -> Bool {
  every at, each in future { month.months_until(each.month) == at + 1 }
}

// The support in cents for each month after the statement, to the end of the calendar.
pub spec fn supports_ahead(case: Case) -> [Int] {
  range_list(1, calendar.months_left(case.through) + 1)
    .map(n => case.revised_support(case.through.plus_months(n) else case.through))
}
