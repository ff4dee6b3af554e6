// Gives an overpayment back by deducting it from future support.
must only panic explicitly

part proofs/recovery

import time { YearMonth }
import ./cases { Case, RecoveryRules }
import ./future_months { FutureMonth, run_on_from, supports_ahead, supports_in }
import ./money { Amount, Money }
import ./orders { support_for }

pub data Deduction {
  month: YearMonth,
  support: Amount,
  deducted: Amount,
  to_pay: Amount,
  credit_left: Amount,
}

// A month that isn't listed is paid in full. `unrecovered` is the credit that's left when support
// ends.
pub data Schedule { deductions: List<Deduction>, unrecovered: Amount }

// What's still paid after each deduction is at least the minimum. No month is deducted from twice,
// which could take it below the minimum after all.
pub spec fn Schedule.protects(self, minimum: Amount, after: YearMonth) -> Bool {
  every at, each in @deductions {
    each.deducted > 0
      and each.to_pay == each.support - each.deducted
      and each.to_pay >= minimum
      and each.month > if at == 0 { after } else { @deductions[at - 1].month }
  }
}

// Every cent of the credit is either deducted once or reported as unrecovered.
pub spec fn Schedule.accounts_for(self, credit: Amount) -> Bool {
  @deductions.sum(each => each.deducted.units) + @unrecovered.units == credit.units
}

// The schedule's share in cents, which is the even one unless some month deducts more.
pub spec fn Schedule.share(self, credit: Amount, rules: RecoveryRules) -> Int {
  max(rules.even_cents(credit), @deductions.map(each => each.deducted.units).max() else 0)
}

// Each deduction is this share, unless the credit runs out or the minimum holds it back.
pub spec fn Schedule.takes_shares(self, share: Int, credit: Amount, minimum: Amount) -> Bool {
  every at, each in @deductions {
    held = if at == 0 { credit } else { @deductions[at - 1].credit_left }
    room = each.support - minimum
    each.deducted.units == min(share, min(held.units, room.units))
      and each.credit_left == held - each.deducted
  }
}

// This month has no deduction, although there's still credit to recover.
pub spec fn Schedule.passes_over(self, month: YearMonth) -> Bool {
  (every each in @deductions { each.month != month })
    and (@unrecovered > 0 or any each in @deductions { each.month > month })
}

// Each month's support is what the revised orders call for.
pub spec fn Schedule.charges_support(self, case: Case) -> Bool {
  every each in @deductions { each.support.units == case.revised_support(each.month) }
}

// Credit comes back as fast as the rules allow. While any is left, a future month is passed over
// only if its support is at or below the minimum.
pub spec fn Schedule.recovers_promptly(self, case: Case, credit: Amount) -> Bool {
  rules = case.rules.recovery
  @takes_shares(@share(credit, rules), credit, rules.protected_minimum) and every month: YearMonth {
    if month > case.through and @passes_over(month) {
      case.revised_support(month) <= rules.protected_minimum.units
    }
  }
}

// Credit is reported as unrecovered only if no future month pays more than the protected minimum.
pub spec fn Schedule.recovers_all_it_can(self, case: Case) -> Bool {
  minimum = case.rules.recovery.protected_minimum
  @unrecovered == 0 or every month: YearMonth {
    month <= case.through
      or case.revised_support(month) <= minimum.units
      or any each in @deductions { each.month == month and each.to_pay <= minimum }
  }
}

// The most that this share can recover from months with these amounts of support, in cents.
spec fn recoverable(share: Int, supports: [Int], minimum: Amount) -> Int {
  supports.sum(support => min(share, max(support - minimum.units, 0)))
}

// This share would leave credit, although some month would still pay more than the minimum.
spec fn falls_short(share: Int, credit: Amount, supports: [Int], minimum: Amount) -> Bool {
  recoverable(share, supports, minimum) < credit.units
    and any support in supports { support - share > minimum.units }
}

// The share is raised only past those that fall short.
pub spec fn Schedule.deducts_least(
  self,
  credit: Amount,
  supports: [Int],
  rules: RecoveryRules,
) -> Bool {
  every less in rules.even_cents(credit)..@share(credit, rules) {
    falls_short(less, credit, supports, rules.protected_minimum)
  }
}

// The even share is raised only as far as it takes to recover all that the minimum allows, from
// every month to the end of the calendar.
pub spec fn Schedule.raises_least(self, case: Case, credit: Amount) -> Bool {
  @deducts_least(credit, supports_ahead(case), case.rules.recovery)
}

// Each deduction is from one of these months, in their order. One is passed over only if it has
// nothing above the minimum.
spec fn deducts_from(schedule: Schedule, future: [FutureMonth], minimum: Amount) -> Bool {
  (every each in schedule.deductions {
    any due in future { due.month == each.month and due.support == each.support }
  })
    and every due in future {
      due.support <= minimum or not schedule.passes_over(due.month)
    }
}

fn even_share(credit: Amount, rules: RecoveryRules) -> Amount {
  claim result.units == rules.even_cents(credit)

  credit.div(rules.months, :up)
}

fn last_supported_month(case: Case) -> YearMonth {
  claim every month: YearMonth { month <= result or case.revised_support(month) == 0 }

  last = case.children.max_by(child => child.support_ends) else panic("a valid case has children")
  prove every month: YearMonth {
    if month > last.support_ends.year_month() { case.revised_support(month) == 0 }
  } by {
    cases.nothing_due_after_last_child(case, month)
  }

  last.support_ends.year_month()
}

// The months after the statement, until the even share has recovered the credit or `last` is over.
// No later month is worked out, since a case isn't refused for an amount that it doesn't need.
fn months_needed(case: Case, credit: Amount, last: YearMonth) -> List<FutureMonth> {
  claim if succeeds { run_on_from(case.through, result) }
  claim if succeeds {
    every each in result { each.support.units == case.revised_support(each.month) }
  }

  claim if succeeds {
    rules = case.rules.recovery
    result.size >= case.through.months_until(last)
      or recoverable(rules.even_cents(credit), supports_in(result), rules.protected_minimum)
        >= credit.units
  }

  revised_orders = case.revised_orders()
  share = even_share(credit, case.rules.recovery)
  minimum = case.rules.recovery.protected_minimum
  var future = List<FutureMonth>(), credit_left = credit, month = case.through
  while credit_left > 0 and month < last {
    decreases month.months_until(last)
    invariant run_on_from(case.through, future) and case.through.months_until(month) == future.size
    invariant credit_left.units
      == max(credit.units - recoverable(share.units, supports_in(future), minimum), 0)

    month = month.plus_months(1) else panic("the last month is still to come")
    support = support_for(month, revised_orders, case.children, case.rules.proration)
    future.push(FutureMonth { month, support })
    credit_left -= deduction(share, credit_left, support, minimum)
  }

  future
}

// A month deducts the share, unless the credit runs out or the minimum holds it back.
fn deduction(share: Amount, credit_left: Amount, support: Amount, minimum: Amount) -> Amount {
  if support > minimum { min(min(share, credit_left), support - minimum) } else { 0 }
}

fn deduct(share: Amount, credit: Amount, future: [FutureMonth], minimum: Amount) -> Schedule {
  proved require share > 0 or credit == 0
  claim result.accounts_for(credit) and result.takes_shares(share.units, credit, minimum)
  claim every after: YearMonth {
    if run_on_from(after, future) {
      result.protects(minimum, after) and deducts_from(result, future, minimum)
    }
  }

  claim result.unrecovered.units
    == max(credit.units - recoverable(share.units, supports_in(future), minimum), 0)
  claim if result.could_recover_more(minimum) {
    falls_short(share.units, credit, supports_in(future), minimum)
  }

  var deductions = List<Deduction>(), credit_left = credit
  for at, FutureMonth { month, support } in future {
    invariant credit_left == (deductions.last()?.credit_left else credit)
    invariant every after: YearMonth {
      if run_on_from(after, future) {
        Schedule { deductions, unrecovered: credit_left }.protects(minimum, after)
          and deducts_from(Schedule { deductions, unrecovered: credit_left }, future[..at], minimum)
      }
    }

    deducted = deduction(share, credit_left, support, minimum)
    if deducted == 0 { continue }

    credit_left -= deducted
    deductions.push(Deduction { month, support, deducted, to_pay: support - deducted, credit_left })
  }

  Schedule { deductions, unrecovered: credit_left }
}

fn Schedule.could_recover_more(self, minimum: Amount) -> Bool {
  @unrecovered > 0 and @deductions.any(each => each.to_pay > minimum)
}

// Deducts the even share, or else the smallest that recovers as much as the minimum allows.
fn plan(credit: Amount, future: [FutureMonth], rules: RecoveryRules) -> Schedule {
  claim result.accounts_for(credit)
  claim every after: YearMonth {
    if run_on_from(after, future) {
      result.protects(rules.protected_minimum, after)
        and deducts_from(result, future, rules.protected_minimum)
    }
  }

  claim result.takes_shares(result.share(credit, rules), credit, rules.protected_minimum)
  claim result.deducts_least(credit, supports_in(future), rules)
  claim result.unrecovered == 0
    or every each in result.deductions { each.to_pay <= rules.protected_minimum }
  claim if recoverable(rules.even_cents(credit), supports_in(future), rules.protected_minimum)
      >= credit.units {
    result.unrecovered == 0 and result.share(credit, rules) == rules.even_cents(credit)
  }

  minimum = rules.protected_minimum
  even = deduct(even_share(credit, rules), credit, future, minimum)
  if not even.could_recover_more(minimum) { return even }

  // A larger share never recovers less, so a binary search finds the smallest.
  var too_little = even_share(credit, rules), enough = credit
  var best = deduct(enough, credit, future, minimum)
  while enough - too_little > 0.01 {
    invariant rules.even_cents(credit) <= too_little.units and too_little <= enough <= credit
    invariant best == deduct(enough, credit, future, minimum)
      and not best.could_recover_more(minimum)
    invariant falls_short(too_little.units, credit, supports_in(future), minimum)

    middle: Amount = Money.units((too_little.units + enough.units) / 2)
    schedule = deduct(middle, credit, future, minimum)
    if schedule.could_recover_more(minimum) {
      too_little = middle
    } else {
      enough = middle
      best = schedule
    }
  }

  proof takes_own_share(best, enough.units, credit, rules)
  best
}

// Plans how to give back the credit that stands at the end of the case's statement.
pub fn schedule_for(case: Case, credit: Amount) -> Schedule {
  require case.children.size > 0
  claim if succeeds { result.accounts_for(credit) and result.charges_support(case) }
  claim if succeeds {
    result.protects(case.rules.recovery.protected_minimum, case.through)
  }

  claim if succeeds {
    result.recovers_promptly(case, credit) and result.recovers_all_it_can(case)
  }

  claim if succeeds { result.raises_least(case, credit) }

  last = last_supported_month(case)
  needed = months_needed(case, credit, last)
  schedule = plan(credit, needed, case.rules.recovery)
  proof later_months_add_nothing(case, credit, last, needed, schedule)
  schedule
}
