// Works out the support that's due for a month, from the orders and the children's dates.
must only panic explicitly

import time { Date, YearMonth }
import ./money { Amount, Money }

// Support is due on both dates. `support_starts` is for a child who joins the case late.
pub data Child { name: Text, support_starts: Date? = none, support_ends: Date }

// The monthly amount that an order sets.
pub type Terms =
  | per_child(Map<Text, Amount>)  // An amount for each child that it names.
  | by_count(List<Amount>)        // The total for one child, for two, and so on.
  | undivided(Amount)             // One total, for as long as any child is supported.

// An order is in force from its date until the next order's.
pub data Order { from: Date, monthly: Terms }

// How to charge a month in which the amount changes.
pub type Proration =
  | by_day       // Each day bears an equal share of the amount that's in force on it.
  | whole_month  // The amount that's in force on the first day holds for the month.

// A `by_count` order is in force on a day when it lists no amount for that many children.
pub data MissingAmount { day: Date, children: Int }

pub MissingAmount is Shown {
  fn text(self) -> LogLine {
    "the order in force on {@day} has no amount for a child count of {@children}"
  }
}

fn Child.is_supported_on(self, day: Date) -> Bool {
  day <= @support_ends
    and (@support_starts is none or @support_starts is some(start) and start <= day)
}

// The orders may be listed in any sequence.
pub fn in_force(orders: [Order], day: Date) -> read Order? {
  var latest: read Order? = none
  for order in orders {
    if order.from > day { continue }
    if latest is some(found) and found.from > order.from { continue }
    latest = order
  }

  latest
}

// The monthly amount that's in force on this day.
fn monthly_amount(orders: [Order], children: [Child], day: Date) -> Amount {
  order = in_force(orders, day) else return 0
  count = children.count(child => child.is_supported_on(day))
  if count == 0 { return 0 }

  match order.monthly {
    :undivided(total) => total
    :by_count(totals) => totals.get(count - 1) else fail MissingAmount { day, children: count }
    :per_child(amounts) => {
      var total: Amount = 0
      for child in children {
        if child.is_supported_on(day) and amounts.get(child.name) is some(amount) {
          total = money.add(total, amount)
        }
      }

      total
    }
  }
}

// A prorated month is rounded once, to the nearest cent.
pub fn support_for(
  month: YearMonth,
  orders: [Order],
  children: [Child],
  proration: Proration,
) -> Amount {
  match proration {
    :whole_month => monthly_amount(orders, children, month.first_day())
    :by_day => {
      days = month.last_day().day
      var total: Money = 0
      for day in 1..=days {
        total += monthly_amount(orders, children, month.first_day().with_day(day))
      }

      Amount.of(total.div(days, :half_up)) else panic("an average is within its items' range")
    }
  }
}
