// Lemmas that show why a binary search finds the smallest share, and why it needs no months but
// those of `months_needed`.
part of recovery

// A schedule that was made with some share also keeps to the one that can be read from it.
proof fn takes_own_share(schedule: Schedule, share: Int, credit: Amount, rules: RecoveryRules) {
  require share >= rules.even_cents(credit)
  require schedule.takes_shares(share, credit, rules.protected_minimum)
  claim schedule.share(credit, rules) <= share
  claim schedule.takes_shares(schedule.share(credit, rules), credit, rules.protected_minimum)
}

// Months without support make no difference to whether a share falls short.
proof fn support_has_ended(
  share: Int,
  credit: Amount,
  front: [Int],
  supports: [Int],
  minimum: Amount,
) {
  require share >= 0, front.size <= supports.size, front == supports[..front.size]
  require every at in front.size..supports.size { supports[at] == 0 }
  claim if falls_short(share, credit, front, minimum) {
    falls_short(share, credit, supports, minimum)
  }
}

// Either the credit is gone by the end of `needed`, or no later month has any support.
proof fn later_months_add_nothing(
  case: Case,
  credit: Amount,
  last: YearMonth,
  needed: [FutureMonth],
  schedule: Schedule,
) {
  spec rules = case.rules.recovery
  spec minimum = rules.protected_minimum

  require every month: YearMonth { month <= last or case.revised_support(month) == 0 }
  require run_on_from(case.through, needed), deducts_from(schedule, needed, minimum)
  require every each in needed { each.support.units == case.revised_support(each.month) }
  require schedule.takes_shares(schedule.share(credit, rules), credit, minimum)
  require schedule.deducts_least(credit, supports_in(needed), rules)
  require schedule.unrecovered == 0 or every each in schedule.deductions { each.to_pay <= minimum }
  require needed.size >= case.through.months_until(last)
    or (schedule.unrecovered == 0 and schedule.share(credit, rules) == rules.even_cents(credit))

  claim schedule.recovers_promptly(case, credit)
  claim schedule.recovers_all_it_can(case)
  claim schedule.raises_least(case, credit)

  prove every month: YearMonth {
    if month > case.through and schedule.passes_over(month) {
      case.revised_support(month) <= minimum.units
    }
  } by {
    at = case.through.months_until(month) - 1
    prove if at < needed.size { needed[at].month == month }
  }

  front = supports_in(needed)
  supports = supports_ahead(case)
  prove front == supports[..front.size]
  prove every less in rules.even_cents(credit)..schedule.share(credit, rules) {
    falls_short(less, credit, supports, minimum)
  } by {
    support_has_ended(less, credit, front, supports, minimum)
  }
}
