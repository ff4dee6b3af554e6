// Gives an overpayment back by deducting it from future support.
must only panic explicitly

part proofs/recovery

import time { YearMonth }
import ./cases { RecoveryRules }
import ./future_months { FutureMonth, run_on_from, supports_in }
import ./money { Amount, Money }

pub data Deduction {
  month: YearMonth,
  support: Amount,
  deducted: Amount,
  to_pay: Amount,
  credit_left: Amount,
}

// A month that isn't listed is paid in full. `unrecovered` is the credit that's left when support
// ends.
pub data Schedule { deductions: List<Deduction>, unrecovered: Amount }

// What's still paid after each deduction is at least the minimum. No month is deducted from twice,
// which could take it below the minimum after all.
pub spec fn Schedule.protects(self, minimum: Amount, after: YearMonth) -> Bool {
  every at, each in @deductions {
    each.deducted > 0
      and each.to_pay == each.support - each.deducted
      and each.to_pay >= minimum
      and each.month > if at == 0 { after } else { @deductions[at - 1].month }
  }
}

// Every cent of the credit is either deducted once or reported as unrecovered.
pub spec fn Schedule.accounts_for(self, credit: Amount) -> Bool {
  @deductions.sum(each => each.deducted.units) + @unrecovered.units == credit.units
}

// The schedule's share in cents, which is the even one unless some month deducts more.
pub spec fn Schedule.share(self, credit: Amount, rules: RecoveryRules) -> Int {
  max(rules.even_cents(credit), @deductions.map(each => each.deducted.units).max() else 0)
}

// Each deduction is this share, unless the credit runs out or the minimum holds it back.
pub spec fn Schedule.takes_shares(self, share: Int, credit: Amount, minimum: Amount) -> Bool {
  every at, each in @deductions {
    held = if at == 0 { credit } else { @deductions[at - 1].credit_left }
    room = each.support - minimum
    each.deducted.units == min(share, min(held.units, room.units))
      and each.credit_left == held - each.deducted
  }
}

// This month has no deduction, although there's still credit to recover.
pub spec fn Schedule.passes_over(self, month: YearMonth) -> Bool {
  (every each in @deductions { each.month != month })
    and (@unrecovered > 0 or any each in @deductions { each.month > month })
}

// The most that this share can recover from months with these amounts of support, in cents.
pub spec fn recoverable(share: Int, supports: [Int], minimum: Amount) -> Int {
  supports.sum(support => min(share, max(support - minimum.units, 0)))
}

// This share would leave credit, although some month would still pay more than the minimum.
pub spec fn falls_short(share: Int, credit: Amount, supports: [Int], minimum: Amount) -> Bool {
  recoverable(share, supports, minimum) < credit.units
    and any support in supports { support - share > minimum.units }
}

// The share is raised only past those that fall short.
pub spec fn Schedule.deducts_least(
  self,
  credit: Amount,
  supports: [Int],
  rules: RecoveryRules,
) -> Bool {
  every less in rules.even_cents(credit)..@share(credit, rules) {
    falls_short(less, credit, supports, rules.protected_minimum)
  }
}

// Each deduction is from one of these months, in their order. One is passed over only if it has
// nothing above the minimum.
pub spec fn deducts_from(schedule: Schedule, future: [FutureMonth], minimum: Amount) -> Bool {
  (every each in schedule.deductions {
    any due in future { due.month == each.month and due.support == each.support }
  })
    and every due in future {
      due.support <= minimum or not schedule.passes_over(due.month)
    }
}

fn even_share(credit: Amount, rules: RecoveryRules) -> Amount {
  claim result.units == rules.even_cents(credit)

  credit.div(rules.months, :up)
}

// The months after `after`, until the even share has recovered the credit or `last` is over. No
// later month is worked out, since a case isn't refused for an amount that it doesn't need.
pub fn months_needed<E>(
  credit: Amount,
  after: YearMonth,
  last: YearMonth,
  rules: RecoveryRules,
  support_in: pure fn(YearMonth) -> Amount fails E,
) -> List<FutureMonth> {
  claim if succeeds { run_on_from(after, result) }
  claim if succeeds {
    every each in result { each.support == support_in(each.month) }
  }

  claim if succeeds {
    result.size >= after.months_until(last)
      or recoverable(rules.even_cents(credit), supports_in(result), rules.protected_minimum)
        >= credit.units
  }

  share = even_share(credit, rules)
  var future = List<FutureMonth>(), credit_left = credit, month = after
  while credit_left > 0 and month < last {
    decreases month.months_until(last)
    invariant run_on_from(after, future) and after.months_until(month) == future.size
    invariant credit_left.units == max(
      credit.units - recoverable(share.units, supports_in(future), rules.protected_minimum),
      0,
    )

    month = month.plus_months(1) else panic("the last month is still to come")
    support = support_in(month)
    future.push(FutureMonth { month, support })
    credit_left -= deduction(share, credit_left, support, rules.protected_minimum)
  }

  future
}

// A month deducts the share, unless the credit runs out or the minimum holds it back.
fn deduction(share: Amount, credit_left: Amount, support: Amount, minimum: Amount) -> Amount {
  if support > minimum { min(min(share, credit_left), support - minimum) } else { 0 }
}

fn deduct(share: Amount, credit: Amount, future: [FutureMonth], minimum: Amount) -> Schedule {
  proved require share > 0 or credit == 0
  claim result.accounts_for(credit) and result.takes_shares(share.units, credit, minimum)
  claim every after: YearMonth {
    if run_on_from(after, future) {
      result.protects(minimum, after) and deducts_from(result, future, minimum)
    }
  }

  claim result.unrecovered.units
    == max(credit.units - recoverable(share.units, supports_in(future), minimum), 0)
  claim if result.could_recover_more(minimum) {
    falls_short(share.units, credit, supports_in(future), minimum)
  }

  var deductions = List<Deduction>(), credit_left = credit
  for at, FutureMonth { month, support } in future {
    invariant credit_left == (deductions.last()?.credit_left else credit)
    invariant every after: YearMonth {
      if run_on_from(after, future) {
        Schedule { deductions, unrecovered: credit_left }.protects(minimum, after)
          and deducts_from(Schedule { deductions, unrecovered: credit_left }, future[..at], minimum)
      }
    }

    deducted = deduction(share, credit_left, support, minimum)
    if deducted == 0 { continue }

    credit_left -= deducted
    deductions.push(Deduction { month, support, deducted, to_pay: support - deducted, credit_left })
  }

  Schedule { deductions, unrecovered: credit_left }
}

fn Schedule.could_recover_more(self, minimum: Amount) -> Bool {
  @unrecovered > 0 and @deductions.any(each => each.to_pay > minimum)
}

// Deducts the even share, or else the smallest that recovers as much as the minimum allows.
pub fn plan(credit: Amount, future: [FutureMonth], rules: RecoveryRules) -> Schedule {
  claim result.accounts_for(credit)
  claim every after: YearMonth {
    if run_on_from(after, future) {
      result.protects(rules.protected_minimum, after)
        and deducts_from(result, future, rules.protected_minimum)
    }
  }

  claim result.takes_shares(result.share(credit, rules), credit, rules.protected_minimum)
  claim result.deducts_least(credit, supports_in(future), rules)
  claim result.unrecovered == 0
    or every each in result.deductions { each.to_pay <= rules.protected_minimum }
  claim if recoverable(rules.even_cents(credit), supports_in(future), rules.protected_minimum)
      >= credit.units {
    result.unrecovered == 0 and result.share(credit, rules) == rules.even_cents(credit)
  }

  minimum = rules.protected_minimum
  even = deduct(even_share(credit, rules), credit, future, minimum)
  if not even.could_recover_more(minimum) { return even }

  // A larger share never recovers less, so a binary search finds the smallest.
  var too_little = even_share(credit, rules), enough = credit
  var best = deduct(enough, credit, future, minimum)
  while enough - too_little > 0.01 {
    invariant rules.even_cents(credit) <= too_little.units and too_little <= enough <= credit
    invariant best == deduct(enough, credit, future, minimum)
      and not best.could_recover_more(minimum)
    invariant falls_short(too_little.units, credit, supports_in(future), minimum)

    middle: Amount = Money.units((too_little.units + enough.units) / 2)
    schedule = deduct(middle, credit, future, minimum)
    if schedule.could_recover_more(minimum) {
      too_little = middle
    } else {
      enough = middle
      best = schedule
    }
  }

  proof takes_own_share(best, enough.units, credit, rules)
  best
}
