// Gives an overpayment back by deducting it from future support.
must only panic explicitly

import time { YearMonth }
import ./money { Amount }
import ./calendar { Months }

// The credit is spread evenly over `months`, and takes longer where the minimum holds it back.
pub data Rules { months: Months, protected_minimum: Amount }

pub data Deduction {
  month: YearMonth,
  support: Amount,
  deducted: Amount,
  to_pay: Amount,
  credit_left: Amount,
}

// A month that isn't listed is paid in full. `unrecovered` is the credit that's left when support
// ends.
pub data Schedule { deductions: List<Deduction>, unrecovered: Amount }

// What's still paid after each deduction is at least the minimum. No month is deducted from twice,
// which could take it below the minimum after all.
pub spec fn Schedule.protects(self, minimum: Amount, after: YearMonth) -> Bool {
  every at, each in @deductions {
    each.deducted > 0
      and each.to_pay == each.support - each.deducted
      and each.to_pay >= minimum
      and each.month > if at == 0 { after } else { @deductions[at - 1].month }
  }
}

// Every cent of the credit is either deducted once or reported as unrecovered.
pub spec fn Schedule.accounts_for(self, credit: Amount) -> Bool {
  @deductions.sum(each => each.deducted.units) + @unrecovered.units == credit.units
}

// Each deduction is the even share, unless the credit runs out or the minimum holds it back.
pub spec fn Schedule.takes_shares(self, credit: Amount, rules: Rules) -> Bool {
  share = (credit.units + rules.months - 1) / rules.months
  every at, each in @deductions {
    held = if at == 0 { credit } else { @deductions[at - 1].credit_left }
    room = each.support - rules.protected_minimum
    each.deducted.units == min(share, min(held.units, room.units))
      and each.credit_left == held - each.deducted
  }
}

// This month has no deduction, although there's still credit to recover.
pub spec fn Schedule.passes_over(self, month: YearMonth) -> Bool {
  (every each in @deductions { each.month != month })
    and (@unrecovered > 0 or any each in @deductions { each.month > month })
}

// Plans deductions in the months after `after`, up to and including `last`.
pub fn plan<E>(
  credit: Amount,
  after: YearMonth,
  last: YearMonth,
  rules: Rules,
  support_in: pure fn(YearMonth) -> Amount fails E,
) -> Schedule {
  claim if succeeds { result.protects(rules.protected_minimum, after) }
  claim if succeeds { result.accounts_for(credit) }
  claim if succeeds {
    every each in result.deductions { each.support == support_in(each.month) }
  }

  claim if succeeds { result.takes_shares(credit, rules) }
  claim if succeeds {
    every each: YearMonth {
      if after < each <= last and result.passes_over(each) {
        support_in(each) returns due and due <= rules.protected_minimum
      }
    }
  }

  even_share = credit.div(rules.months, :up)
  var deductions = List<Deduction>(), credit_left = credit, month = after
  while credit_left > 0 and month < last {
    invariant month >= (deductions.last()?.month else after)
    invariant credit_left == (deductions.last()?.credit_left else credit)
    invariant Schedule { deductions, unrecovered: credit_left }.takes_shares(credit, rules)
    invariant every each in deductions { each.month <= month }
    invariant every past: YearMonth {
      if after < past <= month and every each in deductions { each.month != past } {
        support_in(past) returns due and due <= rules.protected_minimum
      }
    }

    month = month.plus_months(1) else panic("the last month is still to come")
    support = support_in(month)
    deducted = min(min(even_share, credit_left), support - rules.protected_minimum)
    if deducted <= 0 { continue }

    credit_left -= deducted
    deductions.push(Deduction { month, support, deducted, to_pay: support - deducted, credit_left })
  }

  Schedule { deductions, unrecovered: credit_left }
}
