// Finds what may mislead a parent, where only a person who has the ruling can say what's right.
must only panic explicitly

part proofs/warnings

import json { Json }
import time { Date, YearMonth }
import ./cases { Case }
import ./comparison { Row }
import ./ledger { Statement }
import ./money { Amount, Money }
import ./orders { Child, governing, Order }

// The new order of this date sets the support on a day when the child is supported, but doesn't
// cover the child.
pub data ChildLeftOut { from: Date, child: Text }

// The child's support stops on a day that the new orders reach, but the local rules protect.
pub data EndsBeforeChange { child: Text, support_ends: Date }

// The old order of this date is later than the earliest new order, and no new order has its date.
pub data OldOrderReplaced { from: Date }

// Credit took the support below the protected minimum in these months, and perhaps between them.
// `shortfall` is the total. It's none only if Money can't hold it, since a warning never refuses.
pub data BelowMinimum { first: YearMonth, last: YearMonth, shortfall: Money? }

pub type Warning =
  | child_left_out(ChildLeftOut)
  | ends_before_change(EndsBeforeChange)
  | old_order_replaced(OldOrderReplaced)
  | below_minimum(BelowMinimum)

pub Warning is Json { tag = :member("kind") }

// The case calls for this warning, with just these facts.
pub spec fn is_called_for(warning: Warning, case: Case, rows: [Row]) -> Bool {
  match warning {
    :child_left_out(facts) => is_left_out(facts, case.new_orders, case.children, case)
    :ends_before_change(facts) => is_early_end(facts, case)
    :old_order_replaced(facts) => is_replaced(facts, case)
    :below_minimum(facts) => sums_up(facts, rows.filter(row => is_short(row, case)), case)
  }
}

// One of these orders leaves out one of these children.
spec fn is_left_out(facts: ChildLeftOut, history: [Order], children: [Child], case: Case) -> Bool {
  any order in history {
    order.from == facts.from and any child in children {
      child.name == facts.child and order.leaves_out(child) and overlap(order, child, case)
    }
  }
}

// On some day, the child is supported and this order sets the new account's support.
spec fn overlap(order: Order, child: Child, case: Case) -> Bool {
  any day: Date {
    child.is_eligible(day)
      and case.is_changed_on(day)
      and governing(case.new_orders, day)?.from == order.from
  }
}

// By the first day without support a new order has begun, but the change hasn't taken effect.
spec fn is_early_end(facts: EndsBeforeChange, case: Case) -> Bool {
  day = facts.support_ends.plus_days(1) else return false
  (any child in case.children {
    child.name == facts.child and child.support_ends == facts.support_ends
  })
    and (any order in case.new_orders { order.from <= day })
    and not case.is_changed_on(day)
}

spec fn is_replaced(facts: OldOrderReplaced, case: Case) -> Bool {
  (any order in case.old_orders { order.from == facts.from })
    and (any order in case.new_orders { order.from < facts.from })
    and every order in case.new_orders { order.from != facts.from }
}

// The change has reached this month, and credit took its support below the minimum.
spec fn is_short(row: Row, case: Case) -> Bool {
  case.is_changed_on(row.month.last_day())
    and row.revised.credit_used > 0
    and row.revised.support - row.revised.credit_used < case.rules.recovery.protected_minimum
}

// These are the first and last of the short months, and their total shortfall if Money can hold it.
spec fn sums_up(facts: BelowMinimum, short: [Row], case: Case) -> Bool {
  minimum = case.rules.recovery.protected_minimum.units
  total = short.sum(row => {
    support = row.revised.support.units
    min(minimum, support) - (support - row.revised.credit_used.units)
  })

  short.first()?.month == facts.first
    and short.last()?.month == facts.last
    and if facts.shortfall is some(amount) {
      amount.units == total
    } else {
      total > Int.max_value()
    }
}

fn children_left_out(case: Case) -> List<ChildLeftOut> {
  proved require case.new_orders.all_distinct(order => order.from)
  claim every facts: ChildLeftOut {
    result.has(facts) == is_left_out(facts, case.new_orders, case.children, case)
  }

  effective = case.effective_date()
  history = case.new_orders.sorted_by(order => order.from)
  children = case.children.sorted_by(child => child.name[..])
  proof dates_rise(history, case)
  var found = List<ChildLeftOut>()
  for at, order in history {
    invariant every facts: ChildLeftOut {
      found.has(facts) == is_left_out(facts, history[..at], children, case)
    }

    spec earlier = found
    start = max(order.from, effective)
    for done, child in children {
      invariant every facts: ChildLeftOut {
        found.has(facts)
          == (earlier.has(facts) or is_left_out(facts, [order], children[..done], case))
      }

      // If the order and the child's support have any day in common, this is the first.
      day = max(start, child.support_starts else start)
      is_over = history.get(at + 1) is some(next) and next.from <= day
      proof first_day_decides(case, history, at, child, day)
      if order.omits(child) and day <= child.support_ends and not is_over {
        found.push(ChildLeftOut { from: order.from, child: child.name })
      }
    }
  }

  found
}

fn early_ends(case: Case) -> List<EndsBeforeChange> {
  claim every facts: EndsBeforeChange { result.has(facts) == is_early_end(facts, case) }

  requested = case.requested_date()
  effective = case.effective_date()
  case.children
    .filter(child => child.support_ends.plus_days(1) is some(day) and requested <= day < effective)
    .map(child => EndsBeforeChange { child: child.name, support_ends: child.support_ends })
    .sorted_by(each => (each.support_ends, each.child[..]))
}

fn replaced_orders(case: Case) -> List<OldOrderReplaced> {
  claim every facts: OldOrderReplaced { result.has(facts) == is_replaced(facts, case) }

  requested = case.requested_date()
  new_dates = Set.of(case.new_orders.map(order => order.from))
  case.old_orders
    .filter(order => order.from > requested and not new_dates.has(order.from))
    .map(order => OldOrderReplaced { from: order.from })
    .sorted_by(each => each.from)
}

// The credit that a month used beyond the part of its support that's above the minimum.
fn shortfall_in(statement: Statement, minimum: Amount) -> Amount {
  room = max(statement.support - minimum, 0)
  max(statement.credit_used - room, 0)
}

fn short_months(case: Case, rows: [Row]) -> BelowMinimum? {
  spec short = rows.filter(row => is_short(row, case))
  claim if result is some(facts) { sums_up(facts, short, case) } else { short.is_empty() }

  minimum = case.rules.recovery.protected_minimum
  effective_month = case.effective_date().year_month()
  var found: BelowMinimum? = none
  for at, row in rows {
    spec so_far = rows[..at].filter(each => is_short(each, case))

    invariant if found is some(facts) { sums_up(facts, so_far, case) } else { so_far.is_empty() }

    shortfall = shortfall_in(row.revised, minimum)
    if row.month < effective_month or shortfall == 0 { continue }

    found = if found is some(earlier) {
      BelowMinimum {
        first: earlier.first,
        last: row.month,
        shortfall: earlier.shortfall?.checked_add(shortfall),
      }
    } else {
      BelowMinimum { first: row.month, last: row.month, shortfall }
    }
  }

  found
}

// The warnings come by kind, then by date, and then by the child's name.
pub fn warnings_for(case: Case, rows: [Row]) -> List<Warning> {
  proved require case.new_orders.all_distinct(order => order.from)
  claim every warning: Warning { result.has(warning) == is_called_for(warning, case, rows) }

  var found = children_left_out(case).map(each => Warning.child_left_out(each))
    + early_ends(case).map(each => Warning.ends_before_change(each))
    + replaced_orders(case).map(each => Warning.old_order_replaced(each))
  prove every facts: ChildLeftOut {
    found.has(:child_left_out(facts)) == is_left_out(facts, case.new_orders, case.children, case)
  }

  prove every facts: EndsBeforeChange {
    found.has(:ends_before_change(facts)) == is_early_end(facts, case)
  }

  prove every facts: OldOrderReplaced {
    found.has(:old_order_replaced(facts)) == is_replaced(facts, case)
  }

  if short_months(case, rows) is some(short) { found.push(:below_minimum(short)) }
  found
}
