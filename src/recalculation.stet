// Recalculates a case after its order has been changed retroactively.
must only panic explicitly

part proofs/recalculation

import json { Json }
import time { Date, YearMonth }
import ./calendar
import ./cases { Case, CertifiedBalance }
import ./catch_up
import ./checks { Check, check_balances, is_old_balance, lists_each }
import ./comparison { Row }
import ./future_months { FutureMonth, run_on_from, supports_ahead, supports_in }
import ./ledger { Balance }
import ./money { Amount }
import ./orders { support_for }
import ./problems { Problem }
import ./recovery
import ./warnings { is_called_for, Warning, warnings_for }

// What happens after the statement's last month.
pub type Schedule = settled | catch_up(catch_up.Schedule) | recovery(recovery.Schedule)

pub data Recalculation is Json {
  requested_date: Date,
  effective_date: Date,
  opening_balance: CertifiedBalance? = none,
  months: List<Row>,
  schedule: Schedule,
  checks: List<Check> = [],
  warnings: List<Warning> = [],
}

// The schedule is the right kind for the balance, and accounts for all of it.
spec fn Schedule.settles(self, balance: Balance) -> Bool {
  match self {
    :settled => balance == Balance {}
    :catch_up(plan) => balance.net() > 0 and plan.accounts_for(balance)
    :recovery(plan) => balance.credit > 0 and plan.accounts_for(balance.credit)
  }
}

spec fn Schedule.keeps_minimum(self, case: Case) -> Bool {
  if self is :recovery(plan) {
    plan.protects(case.rules.recovery.protected_minimum, case.through)
  } else {
    true
  }
}

// Each future month's support is what the revised orders call for. Installments start straight
// after the statement, and take no more months than the rules allow.
spec fn Schedule.charges_support(self, case: Case) -> Bool {
  match self {
    :settled => true
    :catch_up(plan) => plan.installments.size <= case.rules.catch_up.months
      and every at, each in plan.installments {
        case.through.months_until(each.month) == at + 1
          and each.support.units == case.revised_support(each.month)
      }
    :recovery(plan) => every each in plan.deductions {
      each.support.units == case.revised_support(each.month)
    }
  }
}

// Credit comes back as fast as the rules allow. While any is left, a future month is passed over
// only if its support is at or below the minimum.
spec fn Schedule.recovers_promptly(self, case: Case, credit: Amount) -> Bool {
  :recovery(plan) = self else return true
  rules = case.rules.recovery
  plan.takes_shares(plan.share(credit, rules), credit, rules.protected_minimum)
    and every month: YearMonth {
      if month > case.through and plan.passes_over(month) {
        case.revised_support(month) <= rules.protected_minimum.units
      }
    }
}

// The even share is raised only as far as it takes to recover all that the minimum allows.
spec fn Schedule.deducts_least(self, case: Case, credit: Amount) -> Bool {
  :recovery(plan) = self else return true
  supports = supports_ahead(case, calendar.months_left(case.through))
  plan.deducts_least(credit, supports, case.rules.recovery)
}

// Credit is reported as unrecovered only if no future month pays more than the protected minimum.
spec fn Schedule.recovers_all_it_can(self, case: Case) -> Bool {
  :recovery(plan) = self else return true
  minimum = case.rules.recovery.protected_minimum
  plan.unrecovered == 0 or every month: YearMonth {
    month <= case.through
      or case.revised_support(month) <= minimum.units
      or any each in plan.deductions { each.month == month and each.to_pay <= minimum }
  }
}

// The installment is the same each month, and is the fixed one if there is one. It stops early only
// when the debt is gone. One that's worked out clears the debt, unless the calendar has ended.
spec fn Schedule.catches_up(self, case: Case, debt: Balance) -> Bool {
  :catch_up(plan) = self else return true
  rules = case.rules
  fixed = rules.catch_up.installment
  months = min(rules.catch_up.months, calendar.months_left(case.through))
  plan.pays(fixed else plan.first_extra(), debt, rules.priority, rules.yearly_interest_percent)
    and (plan.remaining == Balance {} or plan.installments.size == months)
    and (plan.remaining == Balance {} or fixed is not none or months == 0)
}

// An installment that's worked out is the smallest that clears the debt in time.
spec fn Schedule.asks_least(self, case: Case, debt: Balance) -> Bool {
  :catch_up(plan) = self else return true
  rules = case.rules
  supports = supports_ahead(case, rules.catch_up.months)
  rules.catch_up.installment is not none or every less in 0..plan.first_extra().units {
    not catch_up.clears(less, debt, supports, rules.priority, rules.yearly_interest_percent)
  }
}

fn last_supported_month(case: Case) -> YearMonth {
  claim every month: YearMonth { month <= result or case.revised_support(month) == 0 }

  last = case.children.max_by(child => child.support_ends) else panic("a valid case has children")
  prove every month: YearMonth {
    if month > last.support_ends.year_month() { case.revised_support(month) == 0 }
  } by {
    cases.nothing_due_after_last_child(case, month)
  }

  last.support_ends.year_month()
}

fn schedule_for(case: Case, balance: Balance) -> Schedule {
  require case.children.size > 0
  claim if succeeds { result.settles(balance) and result.keeps_minimum(case) }
  claim if succeeds {
    result.charges_support(case) and result.recovers_all_it_can(case)
  }

  claim if succeeds { result.recovers_promptly(case, balance.credit) }
  claim if succeeds { result.deducts_least(case, balance.credit) }
  claim if succeeds {
    result.catches_up(case, balance) and result.asks_least(case, balance)
  }

  rules = case.rules
  revised_orders = case.revised_orders()
  if balance.credit > 0 {
    needed = recovery.months_needed(
      balance.credit,
      case.through,
      last_supported_month(case),
      rules.recovery,
      month => support_for(month, revised_orders, case.children, rules.proration),
    )
    plan = recovery.plan(balance.credit, needed, rules.recovery)
    proof recovery_fits_case(case, balance.credit, last_supported_month(case), needed, plan)
    return :recovery(plan)
  }

  if balance.net() == 0 { return :settled }

  future = calendar.months_after(case.through, rules.catch_up.months).map(month => FutureMonth {
    month,
    support: support_for(month, revised_orders, case.children, rules.proration),
  })

  prove future.map(each => each.support.units) == supports_ahead(case, rules.catch_up.months)
  :catch_up(
    catch_up.plan(
      balance, rules.catch_up.installment, future, rules.priority, rules.yearly_interest_percent,
    )
  )
}

// Fails with a `Problem`, an `orders.MissingAmount` or `money.TooLarge`.
pub fn recalculate(case: Case) -> Recalculation {
  // Every case gets a result or a refusal.
  claim terminates
  claim never panics

  // A case's facts are objected to exactly when they're ambiguous or contradictory.
  claim (fails Problem) == not case.is_consistent()

  // The change takes effect on the first day that both the new orders and the local rules allow.
  claim if succeeds { result.requested_date == case.requested_date() }
  claim if succeeds { result.effective_date == case.effective_date() }
  claim if succeeds {
    every day: Date { (day >= result.effective_date) == case.is_changed_on(day) }
  }

  // No month before the permitted effective date changes.
  claim if succeeds {
    every row in result.months {
      if row.month < result.effective_date.year_month() { row.revised == row.original }
    }
  }

  claim if succeeds { result.opening_balance == case.opening_balance }

  // The statement starts straight after any opening balance. It leaves out no other month with
  // support, up to the last that was asked for.
  claim if succeeds {
    result.months.first() is some(first) and comparison.is_start(first.month, case)
  }

  claim if succeeds {
    result.months.last() is some(last) and last.month == case.through
  }

  // Each day is charged under the old orders, until the change reaches it in the revised account.
  claim if succeeds {
    every row in result.months { row.charges_support(case) }
  }

  // Interest is charged on unpaid arrears alone, with the rate and waiver that the rules give.
  claim if succeeds {
    every row in result.months { row.charges_interest(case.rules) }
  }

  // Every payment and expense is applied exactly once, in the order of priority, and the account
  // balances. That includes each marked expense, which only the original account leaves out.
  claim if succeeds {
    is_permutation(result.months.flat_map(row => row.revised.receipts()), case.receipts())
  }

  claim if succeeds {
    every row in result.months { row.is_sound(case.rules.priority) }
  }

  claim if succeeds {
    comparison.is_chained(result.months, case) and comparison.is_dated(result.months)
  }

  // Payments are applied by date. On one day they come before expenses, and each as it's listed.
  claim if succeeds { comparison.is_in_sequence(result.months, case.receipts()) }

  // The schedule deals with exactly the final balance, and never goes below the protected minimum.
  claim if succeeds {
    result.months.last() is some(last) and result.schedule.settles(last.revised.closing)
  }

  claim if succeeds { result.schedule.keeps_minimum(case) }
  claim if succeeds { result.schedule.recovers_all_it_can(case) }
  claim if succeeds { result.schedule.charges_support(case) }
  claim if succeeds {
    result.months.last() is some(last)
      and result.schedule.recovers_promptly(case, last.revised.closing.credit)
  }

  claim if succeeds {
    result.months.last() is some(last)
      and result.schedule.deducts_least(case, last.revised.closing.credit)
  }

  claim if succeeds {
    result.months.last() is some(last) and result.schedule.catches_up(case, last.revised.closing)
  }

  claim if succeeds {
    result.months.last() is some(last) and result.schedule.asks_least(case, last.revised.closing)
  }

  // Each certified balance is set beside the old account's, as it stood at the end of that month.
  claim if succeeds { lists_each(result.checks, case.certified_balances) }
  claim if succeeds {
    every check in result.checks { is_old_balance(check.calculated, result.months, check.month) }
  }

  // The result has each warning that the case calls for, and no other.
  claim if succeeds {
    every warning: Warning {
      result.warnings.has(warning) == is_called_for(warning, case, result.months)
    }
  }

  months = comparison.compare(case)
  schedule = schedule_for(case, months[months.size - 1].revised.closing)
  Recalculation {
    requested_date: case.requested_date(),
    effective_date: case.effective_date(),
    opening_balance: case.opening_balance,
    months,
    schedule,
    checks: check_balances(case.certified_balances, months),
    warnings: warnings_for(case, months),
  }
}
