// Plans how to pay off arrears and interest, on top of future support.
must only panic explicitly

part proofs/catch_up

import time { YearMonth }
import ./allocation { Debt, Priority }
import ./calendar
import ./cases { Case }
import ./future_months { FutureMonth, supports_ahead, supports_in }
import ./ledger { Balance, Rate, Receipt, run_month }
import ./money { Amount, Money }
import ./orders { support_for }

pub data Installment {
  month: YearMonth,
  support: Amount,
  extra: Amount,
  to_pay: Amount,
  interest_charged: Amount,
  closing: Balance,
}

// `remaining` is what's still owed when the schedule ends.
pub data Schedule { installments: List<Installment>, remaining: Balance }

// The extra payments cover the debt and its later interest, apart from what remains, and no more.
pub spec fn Schedule.accounts_for(self, debt: Balance) -> Bool {
  @remaining.credit == 0
    and @installments.sum(each => each.extra.units - each.interest_charged.units)
      == debt.net().units - @remaining.net().units
    and every each in @installments { each.to_pay == each.support + each.extra }
}

// The installments take the future months in turn, each with its own support.
spec fn take_months_in_turn(installments: [Installment], future: [FutureMonth]) -> Bool {
  installments.size <= future.size and every at, each in installments {
    each.month == future[at].month and each.support == future[at].support
  }
}

// A debt in cents, which has no upper limit.
pub spec data Owing { arrears: Int, interest: Int }

pub spec fn owing_in(balance: Balance) -> Owing {
  Owing { arrears: balance.arrears.units, interest: balance.interest.units }
}

// What's owed after a month in which its support and `extra` are paid. A payment that falls short
// leaves unpaid the debts that come last.
spec fn Owing.after_month(self, support: Int, extra: Int, priority: Priority, rate: Rate) -> Owing {
  short = max(@arrears + @interest - extra, 0)
  current_left = @unpaid(:current, short, support, priority)
  arrears_left = @unpaid(:arrears, short, support, priority)
  Owing {
    arrears: arrears_left + current_left,
    interest: @unpaid(:interest, short, support, priority) + ledger.interest_on(arrears_left, rate),
  }
}

// What's owed after a month for each of these amounts of support.
spec fn Owing.after_months(
  self,
  supports: [Int],
  extra: Int,
  priority: Priority,
  rate: Rate,
) -> Owing {
  last = supports.last() else return self
  @after_months(supports[..supports.size - 1], extra, priority, rate)
    .after_month(last, extra, priority, rate)
}

// Paying `extra` on top of each month's support leaves nothing owed.
pub spec fn clears(
  extra: Int,
  debt: Balance,
  supports: [Int],
  priority: Priority,
  rate: Rate,
) -> Bool {
  owing_in(debt).after_months(supports, extra, priority, rate) == Owing { arrears: 0, interest: 0 }
}

// The part of a shortfall that falls on this debt.
spec fn Owing.unpaid(self, debt: Debt, short: Int, support: Int, priority: Priority) -> Int {
  behind = if debt == priority[2] {
    0
  } else if debt == priority[1] {
    @part(priority[2], support)
  } else {
    @part(priority[1], support) + @part(priority[2], support)
  }

  min(max(short - behind, 0), @part(debt, support))
}

spec fn Owing.part(self, debt: Debt, support: Int) -> Int {
  match debt {
    :current => support
    :arrears => @arrears
    :interest => @interest
  }
}

pub spec fn Schedule.first_extra(self) -> Amount { @installments.first()?.extra else 0 }

// Each month pays the installment, or what's owed if that's less. Its interest and its closing
// balance are those that the rules give, and what remains is the last month's balance.
pub spec fn Schedule.pays(
  self,
  installment: Amount,
  debt: Balance,
  priority: Priority,
  rate: Rate,
) -> Bool {
  @remaining == (@installments.last()?.closing else debt) and every at, each in @installments {
    opening = if at == 0 { debt } else { @installments[at - 1].closing }
    each.follows(opening, installment, priority, rate)
  }
}

spec fn Installment.follows(
  self,
  opening: Balance,
  installment: Amount,
  priority: Priority,
  rate: Rate,
) -> Bool {
  opening.net() > 0
    and @extra == min(installment, opening.net())
    and @closing.net() == opening.net() - @extra + @interest_charged
    and owing_in(@closing)
      == owing_in(opening).after_month(@support.units, installment.units, priority, rate)
}

// Each month's support is what the revised orders call for. Installments start straight after the
// statement, and take no more months than the rules allow.
pub spec fn Schedule.charges_support(self, case: Case) -> Bool {
  @installments.size <= case.rules.catch_up.months and every at, each in @installments {
    case.through.months_until(each.month) == at + 1
      and each.support.units == case.revised_support(each.month)
  }
}

// How many months catching up may take, by the rules and the calendar.
spec fn months_allowed(case: Case) -> Int {
  min(case.rules.catch_up.months, calendar.months_left(case.through))
}

// The installment is the same each month, and is the fixed one if there is one. It stops early only
// when the debt is gone. One that's worked out clears the debt, unless the calendar has ended.
pub spec fn Schedule.catches_up(self, case: Case, debt: Balance) -> Bool {
  rules = case.rules
  fixed = rules.catch_up.installment
  months = months_allowed(case)
  @pays(fixed else @first_extra(), debt, rules.priority, rules.yearly_interest_percent)
    and (@remaining == Balance {} or @installments.size == months)
    and (@remaining == Balance {} or fixed is not none or months == 0)
}

// An installment that's worked out is the smallest that clears the debt in time.
pub spec fn Schedule.asks_least(self, case: Case, debt: Balance) -> Bool {
  rules = case.rules
  supports = supports_ahead(case)[..months_allowed(case)]
  rules.catch_up.installment is not none or every less in 0..@first_extra().units {
    not clears(less, debt, supports, rules.priority, rules.yearly_interest_percent)
  }
}

// Pays `installment` on top of each month's support until the debt is gone. The payments go through
// the same ledger as past ones, so a later statement will agree with the schedule.
fn pay_off(
  debt: Balance,
  installment: Amount,
  future: [FutureMonth],
  priority: Priority,
  rate: Rate,
) -> Schedule {
  claim if succeeds { take_months_in_turn(result.installments, future) }
  claim if succeeds and debt.credit == 0 { result.accounts_for(debt) }
  claim if succeeds and debt.credit == 0 { result.pays(installment, debt, priority, rate) }
  claim if succeeds {
    result.installments.size == future.size or result.remaining.net() <= 0
  }

  claim if succeeds and debt.credit == 0 {
    (result.remaining == Balance {})
      == clears(installment.units, debt, supports_in(future), priority, rate)
  }

  claim if succeeds and debt.credit == 0 and installment >= debt.net() and future.size > 0 {
    result.remaining == Balance {}
  }

  var installments = List<Installment>(), balance = debt
  for at, FutureMonth { month, support } in future {
    invariant installments.size == at and take_months_in_turn(installments, future)
    invariant at > 0 or balance == debt
    invariant if debt.credit == 0 {
      balance.credit == 0
        and Schedule { installments, remaining: balance }.pays(installment, debt, priority, rate)
    }

    invariant if debt.credit == 0 and installment >= debt.net() and at > 0 { balance == Balance {} }

    invariant if debt.credit == 0 {
      owing_in(balance)
        == owing_in(debt).after_months(supports_in(future)[..at], installment.units, priority, rate)
    }

    owed = money.add(balance.arrears, balance.interest)
    proof stays_cleared(debt, installment.units, supports_in(future), at, priority, rate)
    if owed == 0 { break }

    extra = min(installment, owed)
    to_pay = money.add(support, extra)
    payment = Receipt {
      id: "installment",
      source: :payment,
      date: month.first_day(),
      amount: to_pay,
    }

    statement = run_month(balance, support, [payment], priority, rate)
    prove statement.applications.size == 1
    prove if balance.credit == 0 {
      owing_in(statement.closing)
        == owing_in(balance).after_month(support.units, installment.units, priority, rate)
    }

    balance = statement.closing
    installments.push(Installment {
      month,
      support,
      extra,
      to_pay,
      interest_charged: statement.interest_charged,
      closing: balance,
    })
  }

  Schedule { installments, remaining: balance }
}

// Uses the installment if there is one, and otherwise the smallest that clears the debt in time.
fn plan(
  debt: Balance,
  installment: Amount?,
  future: [FutureMonth],
  priority: Priority,
  rate: Rate,
) -> Schedule {
  require debt.credit == 0
  claim if succeeds { take_months_in_turn(result.installments, future) }
  claim if succeeds { result.accounts_for(debt) }
  claim if succeeds {
    result.pays(installment else result.first_extra(), debt, priority, rate)
  }

  claim if succeeds {
    result.installments.size == future.size or result.remaining == Balance {}
  }

  claim if succeeds and installment is none and future.size > 0 { result.remaining == Balance {} }
  claim if succeeds and installment is none {
    every less in 0..result.first_extra().units {
      not clears(less, debt, supports_in(future), priority, rate)
    }
  }

  if installment is some(fixed) { return pay_off(debt, fixed, future, priority, rate) }

  // Paying more never leaves more owing, so a binary search finds the smallest.
  var too_little: Amount = 0, enough = money.add(debt.arrears, debt.interest)
  var best = pay_off(debt, enough, future, priority, rate)
  proof support_alone_never_clears(owing_in(debt), supports_in(future), priority, rate)
  while enough - too_little > 0.01 {
    invariant enough <= debt.net() and best.pays(enough, debt, priority, rate)
    invariant enough == 0 or not clears(too_little.units, debt, supports_in(future), priority, rate)

    middle: Amount = Money.units((too_little.units + enough.units) / 2)
    schedule = pay_off(debt, middle, future, priority, rate)
    if schedule.remaining == Balance {} {
      enough = middle
      best = schedule
    } else {
      too_little = middle
    }
  }

  prove every less in 0..=too_little.units {
    enough == 0 or not clears(less, debt, supports_in(future), priority, rate)
  } by {
    more_leaves_less(owing_in(debt), less, too_little.units, supports_in(future), priority, rate)
  }

  best
}

// Plans how to pay the debt that stands at the end of the case's statement.
pub fn schedule_for(case: Case, debt: Balance) -> Schedule {
  require debt.credit == 0
  claim if succeeds { result.accounts_for(debt) and result.charges_support(case) }
  claim if succeeds {
    result.catches_up(case, debt) and result.asks_least(case, debt)
  }

  rules = case.rules
  revised_orders = case.revised_orders()
  future = calendar.months_after(case.through, rules.catch_up.months).map(month => FutureMonth {
    month,
    support: support_for(month, revised_orders, case.children, rules.proration),
  })

  prove supports_in(future) == supports_ahead(case)[..months_allowed(case)]
  plan(debt, rules.catch_up.installment, future, rules.priority, rules.yearly_interest_percent)
}
