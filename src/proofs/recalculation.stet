// Lemmas about a case's schedule.
part of recalculation

// Either the credit is gone by the end of `needed`, or no later month has any support.
proof fn recovery_fits_case(
  case: Case,
  credit: Amount,
  last: YearMonth,
  needed: [FutureMonth],
  plan: recovery.Schedule,
) {
  spec rules = case.rules.recovery
  spec minimum = rules.protected_minimum

  require every month: YearMonth { month <= last or case.revised_support(month) == 0 }
  require run_on_from(case.through, needed), recovery.deducts_from(plan, needed, minimum)
  require every each in needed { each.support.units == case.revised_support(each.month) }
  require plan.takes_shares(plan.share(credit, rules), credit, minimum)
  require plan.deducts_least(credit, supports_in(needed), rules)
  require plan.unrecovered == 0 or every each in plan.deductions { each.to_pay <= minimum }
  require needed.size >= case.through.months_until(last)
    or (plan.unrecovered == 0 and plan.share(credit, rules) == rules.even_cents(credit))

  claim Schedule.recovery(plan).recovers_promptly(case, credit)
  claim Schedule.recovery(plan).recovers_all_it_can(case)
  claim Schedule.recovery(plan).deducts_least(case, credit)

  prove every month: YearMonth {
    if month > case.through and plan.passes_over(month) {
      case.revised_support(month) <= minimum.units
    }
  } by {
    at = case.through.months_until(month) - 1
    prove if at < needed.size { needed[at].month == month }
  }

  front = supports_in(needed)
  supports = supports_ahead(case, calendar.months_left(case.through))
  prove front == supports[..front.size]
  prove every less in rules.even_cents(credit)..plan.share(credit, rules) {
    recovery.falls_short(less, credit, supports, minimum)
  } by {
    recovery.support_has_ended(less, credit, front, supports, minimum)
  }
}

// A schedule depends on what was received only through the balance.
pub proof fn same_schedule(case: Case, other: Case, balance: Balance) {
  require case.has_terms_of(other), case.children.size > 0
  claim if schedule_for(case, balance) returns a and schedule_for(other, balance) returns b {
    a == b
  }
}
