// Plans how to pay off arrears and interest, on top of future support.
must only panic explicitly

import time { YearMonth }
import ./allocation { Priority }
import ./calendar { Months }
import ./ledger { Balance, Rate, Receipt, run_month }
import ./money { Amount, Money }

// The schedule runs for at most `months`. If no installment is given, it's the smallest that clears
// the debt in that time.
pub data Rules { months: Months, installment: Amount? = none }

pub data FutureMonth { month: YearMonth, support: Amount }

pub data Installment {
  month: YearMonth,
  support: Amount,
  extra: Amount,
  to_pay: Amount,
  interest_charged: Amount,
  closing: Balance,
}

// `remaining` is what's still owed when the schedule ends.
pub data Schedule { installments: List<Installment>, remaining: Balance }

// The extra payments cover the debt and its later interest, apart from what remains, and no more.
pub spec fn Schedule.accounts_for(self, debt: Balance) -> Bool {
  @remaining.credit == 0
    and @installments.sum(each => each.extra.units - each.interest_charged.units)
      == debt.net().units - @remaining.net().units
    and every each in @installments { each.to_pay == each.support + each.extra }
}

// The installments take the future months in turn, each with its own support.
spec fn keeps_to(installments: [Installment], future: [FutureMonth]) -> Bool {
  installments.size <= future.size and every at, each in installments {
    each.month == future[at].month and each.support == future[at].support
  }
}

// Pays `installment` on top of each month's support until the debt is gone. The payments go through
// the same ledger as past ones, so a later statement will agree with the schedule.
fn pay_off(
  debt: Balance,
  installment: Amount,
  future: [FutureMonth],
  priority: Priority,
  rate: Rate,
) -> Schedule {
  claim if succeeds { keeps_to(result.installments, future) }
  claim if succeeds and debt.credit == 0 { result.accounts_for(debt) }
  claim if succeeds and debt.credit == 0 and installment >= debt.net() and future.size > 0 {
    result.remaining == Balance {}
  }

  var installments = List<Installment>(), balance = debt
  for at, FutureMonth { month, support } in future {
    invariant installments.size == at and keeps_to(installments, future)
    invariant at > 0 or balance == debt
    invariant if debt.credit == 0 and installment >= debt.net() and at > 0 { balance == Balance {} }

    owed = money.add(balance.arrears, balance.interest)
    if owed == 0 { break }

    extra = min(installment, owed)
    to_pay = money.add(support, extra)
    payment = Receipt {
      id: "installment",
      source: :payment,
      date: month.first_day(),
      amount: to_pay,
    }

    statement = run_month(balance, support, [payment], priority, rate)
    balance = statement.closing
    installments.push(Installment {
      month,
      support,
      extra,
      to_pay,
      interest_charged: statement.interest_charged,
      closing: balance,
    })
  }

  Schedule { installments, remaining: balance }
}

// Uses the installment if there is one, and otherwise the smallest that clears the debt in time.
pub fn plan(
  debt: Balance,
  installment: Amount?,
  future: [FutureMonth],
  priority: Priority,
  rate: Rate,
) -> Schedule {
  require debt.credit == 0
  claim if succeeds { keeps_to(result.installments, future) }
  claim if succeeds { result.accounts_for(debt) }
  claim if succeeds and installment is none and future.size > 0 { result.remaining == Balance {} }

  if installment is some(fixed) { return pay_off(debt, fixed, future, priority, rate) }

  // Paying more never leaves more owing, so a binary search finds the smallest.
  var too_little: Amount = 0, enough = money.add(debt.arrears, debt.interest)
  var best = pay_off(debt, enough, future, priority, rate)
  while enough - too_little > 0.01 {
    middle: Amount = Money.units((too_little.units + enough.units) / 2)
    schedule = pay_off(debt, middle, future, priority, rate)
    if schedule.remaining == Balance {} {
      enough = middle
      best = schedule
    } else {
      too_little = middle
    }
  }

  best
}
