// Recalculates a case after its order has been changed retroactively.
must only panic explicitly

part proofs/recalculation

import json { Json }
import time { Date }
import ./cases { Case, CertifiedBalance }
import ./catch_up
import ./checks { Check, check_balances, is_old_balance, lists_each }
import ./comparison { Row }
import ./ledger { Balance }
import ./problems { Problem }
import ./recovery
import ./warnings { is_called_for, Warning, warnings_for }

// What happens after the statement's last month.
pub type Schedule = settled | catch_up(catch_up.Schedule) | recovery(recovery.Schedule)

pub data Recalculation is Json {
  requested_date: Date,
  effective_date: Date,
  opening_balance: CertifiedBalance? = none,
  months: List<Row>,
  schedule: Schedule,
  checks: List<Check> = [],
  warnings: List<Warning> = [],
}

// The schedule is the right kind for the balance, and accounts for all of it.
spec fn Schedule.settles(self, balance: Balance) -> Bool {
  match self {
    :settled => balance == Balance {}
    :catch_up(plan) => balance.net() > 0 and plan.accounts_for(balance)
    :recovery(plan) => balance.credit > 0 and plan.accounts_for(balance.credit)
  }
}

fn schedule_for(case: Case, balance: Balance) -> Schedule {
  require case.children.size > 0

  if balance.credit > 0 {
    return :recovery(recovery.schedule_for(case, balance.credit))
  }

  if balance.net() == 0 { return :settled }
  :catch_up(catch_up.schedule_for(case, balance))
}

// Fails with a `Problem`, an `orders.MissingAmount` or `money.TooLarge`.
pub fn recalculate(case: Case) -> Recalculation {
  // Every case gets a result or a refusal.
  claim terminates
  claim never panics

  // A case's facts are objected to exactly when they're ambiguous or contradictory.
  claim (fails Problem) == not case.is_consistent()

  // The change takes effect on the first day that both the new orders and the local rules allow.
  claim if succeeds { result.requested_date == case.requested_date() }
  claim if succeeds { result.effective_date == case.effective_date() }
  claim if succeeds {
    every day: Date { (day >= result.effective_date) == case.is_changed_on(day) }
  }

  // No month before the permitted effective date changes.
  claim if succeeds {
    every row in result.months {
      if row.month < result.effective_date.year_month() { row.revised == row.original }
    }
  }

  claim if succeeds { result.opening_balance == case.opening_balance }

  // The statement starts straight after any opening balance. It leaves out no other month with
  // support, up to the last that was asked for.
  claim if succeeds {
    result.months.first() is some(first) and comparison.is_start(first.month, case)
  }

  claim if succeeds {
    result.months.last() is some(last) and last.month == case.through
  }

  // Each day is charged under the old orders, until the change reaches it in the revised account.
  claim if succeeds {
    every row in result.months { row.charges_support(case) }
  }

  // Interest is charged on unpaid arrears alone, with the rate and waiver that the rules give.
  claim if succeeds {
    every row in result.months { row.charges_interest(case.rules) }
  }

  // Every payment and expense is applied exactly once, in the order of priority, and the account
  // balances. That includes each marked expense, which only the original account leaves out.
  claim if succeeds {
    is_permutation(result.months.flat_map(row => row.revised.receipts()), case.receipts())
  }

  claim if succeeds {
    every row in result.months { row.is_sound(case.rules.priority) }
  }

  claim if succeeds {
    comparison.is_chained(result.months, case) and comparison.is_dated(result.months)
  }

  // Payments are applied by date. On one day they come before expenses, and each as it's listed.
  claim if succeeds { comparison.is_in_sequence(result.months, case.receipts()) }

  // The schedule deals with exactly the final balance.
  claim if succeeds {
    result.months.last() is some(last) and result.schedule.settles(last.revised.closing)
  }

  // Recovery never goes below the protected minimum, and takes all that it may above it.
  claim if succeeds and result.schedule is :recovery(plan) {
    plan.protects(case.rules.recovery.protected_minimum, case.through)
  }

  claim if succeeds and result.schedule is :recovery(plan) {
    plan.charges_support(case) and plan.recovers_all_it_can(case)
  }

  claim if succeeds and result.schedule is :recovery(plan) {
    result.months.last() is some(last)
      and plan.recovers_promptly(case, last.revised.closing.credit)
      and plan.raises_least(case, last.revised.closing.credit)
  }

  // Catching up takes the fixed installment, or else the smallest that clears the debt in time.
  claim if succeeds and result.schedule is :catch_up(plan) { plan.charges_support(case) }
  claim if succeeds and result.schedule is :catch_up(plan) {
    result.months.last() is some(last)
      and plan.catches_up(case, last.revised.closing)
      and plan.asks_least(case, last.revised.closing)
  }

  // Each certified balance is set beside the old account's, as it stood at the end of that month.
  claim if succeeds { lists_each(result.checks, case.certified_balances) }
  claim if succeeds {
    every check in result.checks { is_old_balance(check.calculated, result.months, check.month) }
  }

  // The result has each warning that the case calls for, and no other.
  claim if succeeds {
    every warning: Warning {
      result.warnings.has(warning) == is_called_for(warning, case, result.months)
    }
  }

  case.validate()
  months = comparison.compare(case)
  schedule = schedule_for(case, months[months.size - 1].revised.closing)
  Recalculation {
    requested_date: case.requested_date(),
    effective_date: case.effective_date(),
    opening_balance: case.opening_balance,
    months,
    schedule,
    checks: check_balances(case.certified_balances, months),
    warnings: warnings_for(case, months),
  }
}
