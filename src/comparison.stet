// Replays the account month by month, under the old orders and under the revised ones.
must only panic explicitly

part proofs/comparison

import time { YearMonth }
import ./allocation { Priority }
import ./cases { Case, Rules }
import ./ledger { Balance, Receipt, run_month, Statement }
import ./money { Amount, Money }
import ./orders { Order, support_for }

pub data Row { month: YearMonth, original: Statement, revised: Statement }

// How much more the paying parent owes at the end of the month because of the change.
pub fn Row.difference(self) -> Money { @revised.closing.net() - @original.closing.net() }

pub spec fn unmarked(receipts: [Receipt]) -> [Receipt] {
  receipts.filter(receipt => not receipt.approved_with_change)
}

// Both statements apply the same receipts, except that the original leaves out the marked ones.
// Both go by the order of priority, and both balance.
pub spec fn Row.is_sound(self, priority: Priority) -> Bool {
  @original.receipts() == unmarked(@revised.receipts())
    and @original.is_sound(priority)
    and @revised.is_sound(priority)
}

// The original account charges what the old orders alone call for. The revised one does too, for
// each day before the effective date.
pub spec fn Row.charges_support(self, case: Case) -> Bool {
  @original.support.units == case.old_support(@month)
    and @revised.support.units == case.revised_support(@month)
}

// Both accounts charge interest in full, but a waiver caps the revised one at the original.
pub spec fn Row.charges_interest(self, rules: Rules) -> Bool {
  rate = rules.yearly_interest_percent
  full = @revised.full_interest(rate)
  is_waived = rules.no_extra_interest_through is some(last) and @month <= last
  @original.interest_charged.units == @original.full_interest(rate)
    and @revised.interest_charged.units
      == if is_waived { min(full, @original.interest_charged.units) } else { full }
}

// Both accounts start with the opening balance, or else empty. Each later month opens with the
// balance that the last one closed with.
pub spec fn is_chained(rows: [Row], case: Case) -> Bool {
  start = case.opening_balance?.balance() else Balance {}
  every at, row in rows {
    if at == 0 {
      row.original.opening == start and row.revised.opening == start
    } else {
      row.original.opening == rows[at - 1].original.closing
        and row.revised.opening == rows[at - 1].revised.closing
    }
  }
}

// By the end of this month, an order has begun, something was received, or the statement is over.
spec fn has_begun(case: Case, month: YearMonth) -> Bool {
  case.through <= month
    or case.is_changed_on(month.last_day())
    or (any order in case.old_orders { order.from.year_month() <= month })
    or (any entry in case.payments { entry.date.year_month() <= month })
    or (any entry in case.direct_expenses { entry.date.year_month() <= month })
}

// This month is the one after the opening balance's. Without one, it's the first by which the case
// has begun, and no support is due before it in either account.
pub spec fn is_start(first: YearMonth, case: Case) -> Bool {
  if case.opening_balance is some(opening) { return opening.month.months_until(first) == 1 }
  has_begun(case, first) and every month: YearMonth {
    if month < first {
      not has_begun(case, month)
        and case.old_support(month) == 0
        and case.revised_support(month) == 0
    }
  }
}

// The account starts straight after the opening balance, or else with the first order or receipt.
fn first_month(case: Case) -> YearMonth {
  proved require if case.opening_balance is some(opening) { opening.month < case.through }
  claim result <= case.through
  claim is_start(result, case)

  if case.opening_balance is some(opening) {
    return opening.month.plus_months(1) else panic("the statement's last month is still to come")
  }

  var first = min(case.through, case.effective_date().year_month())
  for order in case.old_orders { first = min(first, order.from.year_month()) }
  for entry in case.payments { first = min(first, entry.date.year_month()) }
  for entry in case.direct_expenses { first = min(first, entry.date.year_month()) }
  prove has_begun(case, first)
  prove every month: YearMonth { month >= first or not has_begun(case, month) }

  prove every month: YearMonth {
    if month < first {
      case.old_support(month) == 0 and case.revised_support(month) == 0
    }
  } by {
    cases.nothing_due_before_orders(case, month)
  }

  first
}

// The receipts at the front of a list that's sorted by date.
fn dated_up_to(month: YearMonth, receipts: [Receipt]) -> [Receipt] {
  end = receipts.find_where(receipt => receipt.date.year_month() > month) else receipts.size
  receipts[..end]
}

// The rows are consecutive months, and each holds only the receipts that are dated in it.
pub spec fn is_dated(rows: [Row]) -> Bool {
  every at, row in rows {
    (at == 0 or rows[at - 1].month.months_until(row.month) == 1)
      and every receipt in row.revised.receipts() { receipt.date.year_month() == row.month }
  }
}

// The receipts are applied by date. Those of one day keep the order that `supplied` has.
pub spec fn is_in_sequence(rows: [Row], supplied: [Receipt]) -> Bool {
  applied = rows.flat_map(row => row.revised.receipts())
  keeps_ties(applied, supplied, (a, b) => a.date < b.date)
    and every at in 1..applied.size { applied[at - 1].date <= applied[at].date }
}

// The old account's statement for a month. It leaves out the marked expenses.
fn original_statement(
  case: Case,
  month: YearMonth,
  opening: Balance,
  received: [Receipt],
) -> Statement {
  rules = case.rules
  support = support_for(month, case.old_orders, case.children, rules.proration)
  on_record = received.filter(receipt => not receipt.approved_with_change)
  run_month(opening, support, on_record, rules.priority, rules.yearly_interest_percent)
}

// The new account's statement for a month that the change reaches. A waiver caps its interest at
// `old_interest`, which is what the old account charged.
fn revised_statement(
  case: Case,
  revised_orders: [Order],
  month: YearMonth,
  opening: Balance,
  received: [Receipt],
  old_interest: Amount,
) -> Statement {
  rules = case.rules
  support = support_for(month, revised_orders, case.children, rules.proration)
  max_interest: Amount? = if rules.waives_extra_interest(month) { old_interest } else { none }
  run_month(opening, support, received, rules.priority, rules.yearly_interest_percent, max_interest)
}

// Returns a row for each month, up to and including `case.through`, of a case that's been
// validated.
pub fn compare(case: Case) -> List<Row> {
  // `Case.validate` establishes both. Without the first, every proof would have to assume it.
  proved require case.receipts() returns _ and case.is_consistent()
  claim if succeeds { result.last() is some(last) and last.month == case.through }
  claim if succeeds {
    result.first() is some(first) and is_start(first.month, case)
  }

  claim if succeeds {
    every row in result {
      if row.month < case.effective_date().year_month() { row.revised == row.original }
    }
  }

  claim if succeeds {
    is_permutation(result.flat_map(row => row.revised.receipts()), case.receipts())
  }

  claim if succeeds {
    every row in result { row.is_sound(case.rules.priority) }
  }

  claim if succeeds {
    every row in result {
      row.charges_support(case) and row.charges_interest(case.rules)
    }
  }

  claim if succeeds { is_chained(result, case) and is_dated(result) }
  claim if succeeds { is_in_sequence(result, case.receipts()) }

  effective_month = case.effective_date().year_month()
  revised_orders = case.revised_orders()
  receipts = case.receipts().sorted_by(receipt => receipt.date)
  start = case.opening_balance?.balance() else Balance {}

  var rows = List<Row>(), month = first_month(case), applied = 0
  prove every receipt in case.receipts() { month <= receipt.date.year_month() } by {
    starts_in_time(case, month, receipt)
  }

  prove every receipt in case.receipts() {
    if receipt.approved_with_change { effective_month <= receipt.date.year_month() }
  } by {
    marks_come_late(case, receipt)
  }

  var original_balance = start, revised_balance = start
  loop {
    decreases month.months_until(case.through)
    invariant month <= case.through and 0 <= applied <= receipts.size
    invariant is_start(rows.first()?.month else month, case)
    invariant if month <= effective_month { revised_balance == original_balance }
    invariant rows.flat_map(row => row.revised.receipts()) == receipts[..applied]

    // No month before the effective date changes.
    invariant every row in rows {
      if row.month < effective_month { row.revised == row.original }
    }

    invariant every row in rows { row.is_sound(case.rules.priority) }
    invariant every row in rows { row.charges_support(case) }
    invariant every row in rows { row.charges_interest(case.rules) }
    invariant is_chained(rows, case) and is_dated(rows)
    invariant if rows.last() is some(last) { last.month.months_until(month) == 1 }
    invariant every receipt in receipts[applied..] { receipt.date.year_month() >= month }
    invariant original_balance == (rows.last()?.original.closing else start)
    invariant revised_balance == (rows.last()?.revised.closing else start)

    received = dated_up_to(month, receipts[applied..])
    original = original_statement(case, month, original_balance, received)

    // Before the effective date, nothing is marked, and the original statement stands as it is.
    proof cases.earlier_support_stands(case, month)
    prove if month < effective_month { unmarked(received) == received } by {
      prove every receipt in received { not receipt.approved_with_change }
    }

    revised = if month < effective_month {
      original
    } else {
      old_interest = original.interest_charged
      revised_statement(case, revised_orders, month, revised_balance, received, old_interest)
    }

    prove revised.support.units == case.revised_support(month)
    prove revised.receipts() == received
    applied += received.size
    original_balance = original.closing
    revised_balance = revised.closing
    rows.push(Row { month, original, revised })
    if month == case.through { return rows }
    month = month.plus_months(1) else panic("the statement's last month is still to come")
  }
}
