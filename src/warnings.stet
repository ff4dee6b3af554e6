// Finds what may mislead a parent, where only a person who has the ruling can say what's right.
must only panic explicitly

import json { Json }
import time { Date, YearMonth }
import ./cases { Case }
import ./comparison { Row }
import ./ledger { Statement }
import ./money { Amount, Money }

// The new order of this date sets the support on a day when the child is supported, but doesn't
// cover the child.
pub data ChildLeftOut { from: Date, child: Text }

// The child's support stops on a day that the new orders reach, but the local rules protect.
pub data EndsBeforeChange { child: Text, support_ends: Date }

// The old order of this date is later than the earliest new order, and no new order has its date.
pub data OldOrderReplaced { from: Date }

// Credit took the support below the protected minimum in these months, and perhaps between them.
// `shortfall` is the total. It's none only if Money can't hold it, since a warning never refuses.
pub data BelowMinimum { first: YearMonth, last: YearMonth, shortfall: Money? }

pub type Warning =
  | child_left_out(ChildLeftOut)
  | ends_before_change(EndsBeforeChange)
  | old_order_replaced(OldOrderReplaced)
  | below_minimum(BelowMinimum)

pub Warning is Json { tag = :member("kind") }

fn children_left_out(case: Case) -> List<ChildLeftOut> {
  effective = case.effective_date()
  history = case.new_orders.sorted_by(order => order.from)
  children = case.children.sorted_by(child => child.name[..])
  var found = List<ChildLeftOut>()
  for at, order in history {
    start = max(order.from, effective)
    for child in children {
      // If the order and the child's support have any day in common, this is the first.
      day = max(start, child.support_starts else start)
      is_replaced = history.get(at + 1) is some(next) and next.from <= day
      if order.omits(child) and day <= child.support_ends and not is_replaced {
        found.push(ChildLeftOut { from: order.from, child: child.name })
      }
    }
  }

  found
}

fn early_ends(case: Case) -> List<EndsBeforeChange> {
  requested = case.requested_date()
  effective = case.effective_date()
  case.children
    .filter(child => child.support_ends.plus_days(1) is some(day) and requested <= day < effective)
    .map(child => EndsBeforeChange { child: child.name, support_ends: child.support_ends })
    .sorted_by(each => (each.support_ends, each.child[..]))
}

fn replaced_orders(case: Case) -> List<OldOrderReplaced> {
  requested = case.requested_date()
  new_dates = Set.of(case.new_orders.map(order => order.from))
  case.old_orders
    .filter(order => order.from > requested and not new_dates.has(order.from))
    .map(order => OldOrderReplaced { from: order.from })
    .sorted_by(each => each.from)
}

// The credit that a month used beyond the part of its support that's above the minimum.
fn shortfall_in(statement: Statement, minimum: Amount) -> Amount {
  room = max(statement.support - minimum, 0)
  max(statement.credit_used - room, 0)
}

fn short_months(case: Case, rows: [Row]) -> BelowMinimum? {
  minimum = case.rules.recovery.protected_minimum
  effective_month = case.effective_date().year_month()
  var found: BelowMinimum? = none
  for row in rows {
    shortfall = shortfall_in(row.revised, minimum)
    if row.month < effective_month or shortfall == 0 { continue }

    found = if found is some(earlier) {
      BelowMinimum {
        first: earlier.first,
        last: row.month,
        shortfall: earlier.shortfall?.checked_add(shortfall),
      }
    } else {
      BelowMinimum { first: row.month, last: row.month, shortfall }
    }
  }

  found
}

// The warnings come by kind, then by date, and then by the child's name.
pub fn warnings_for(case: Case, rows: [Row]) -> List<Warning> {
  var found = children_left_out(case).map(each => Warning.child_left_out(each))
    + early_ends(case).map(each => Warning.ends_before_change(each))
    + replaced_orders(case).map(each => Warning.old_order_replaced(each))
  if short_months(case, rows) is some(short) { found.push(:below_minimum(short)) }
  found
}
