// Works out the support that's due for a month, from the orders and the children's dates.
must only panic explicitly

part proofs/orders

import time { Date, YearMonth }
import ./money { Amount, Money }

// Support is due on both dates. `support_starts` is for a child who joins the case late.
pub data Child { name: Text, support_starts: Date? = none, support_ends: Date }

// The monthly amount that an order sets.
pub type Terms =
  | per_child(Map<Text, Amount>)  // An amount for each child that it names.
  | by_count(List<Amount>)        // The total for one covered child, for two, and so on.
  | undivided(Amount)             // One total, for as long as any covered child is supported.

// An order is in force from its date until the next order's.
pub data Order {
  from: Date,
  monthly: Terms,

  // The names of the children that a `by_count` or `undivided` order is for, or none for them all.
  covers: List<Text>? = none,
}

// How to charge a month in which the amount changes.
pub type Proration =
  | by_day       // Each day bears an equal share of the amount that's in force on it.
  | whole_month  // The amount that's in force on the first day holds for the month.

// A `by_count` order is in force on a day when it lists no amount for that many covered children.
// Its `totals` are given, since an old order and a new one may both be in force that day.
pub data MissingAmount { totals: List<Amount>, day: Date, children: Int }

pub MissingAmount is Shown {
  fn text(self) -> LogLine {
    "by_count {@totals} has no amount for a child count of {@children}, which is needed on {@day}"
  }
}

// The order with the latest date on or before this day. A valid case has no ties.
pub spec fn governing(orders: [Order], day: Date) -> Order? {
  claim (result is none) == every order in orders { order.from > day }
  claim if result is some(found) {
    found.from <= day
      and (any order in orders { identical(order, found) })
      and every order in orders { order.from > day or order.from <= found.from }
  }

  last = orders.last() else return none
  other = governing(orders[..orders.size - 1], day)
  if last.from > day or (other is some(found) and found.from > last.from) { other } else { last }
}

// The monthly amount, in cents, that these orders set on this day.
pub spec fn cents_on(orders: [Order], children: [Child], day: Date) -> Int {
  order = governing(orders, day) else return 0
  order.cents_for(children, day)
}

pub spec fn Order.cents_for(self, children: [Child], day: Date) -> Int {
  count = children.count(child => child.is_eligible(day) and not @leaves_out(child))
  if count == 0 { return 0 }

  match @monthly {
    :undivided(total) => total.units
    :by_count(totals) => totals.get(count - 1)?.units else 0
    :per_child(amounts) => children.sum(child => child.cents_from(amounts, day))
  }
}

// The order says whom it's for, and this child isn't among them.
pub spec fn Order.leaves_out(self, child: Child) -> Bool {
  if @monthly is :per_child(amounts) { return not amounts.has(child.name) }
  @covers is some(names) and every name in names { name != child.name }
}

pub spec fn Child.is_eligible(self, day: Date) -> Bool {
  (@support_starts else day) <= day <= @support_ends
}

spec fn Child.cents_from(self, amounts: Map<Text, Amount>, day: Date) -> Int {
  if @is_eligible(day) { amounts.get(@name)?.units else 0 } else { 0 }
}

// A month's support in cents, given the monthly amount on each of its days.
pub spec fn prorated(month: YearMonth, proration: Proration, cents: fn(Date) -> Int) -> Int {
  first = month.first_day()
  if proration == :whole_month { return cents(first) }

  days = time.days_in_month(month.year, month.month)
  total = range_list(1, days + 1).sum(day => cents(first.with_day(day)))
  (2 * total + days) / (2 * days)
}

fn Child.is_supported_on(self, day: Date) -> Bool {
  day <= @support_ends
    and (@support_starts is none or @support_starts is some(start) and start <= day)
}

// The order doesn't cover this child. One who's named with an amount of 0 is covered.
pub fn Order.omits(self, child: Child) -> Bool {
  claim result == @leaves_out(child)

  match @monthly {
    :per_child(amounts) => not amounts.has(child.name)
    :by_count(_) | :undivided(_) => @covers is some(names) and not names.has(child.name)
  }
}

// How many of the children that the order covers are supported on this day.
fn Order.child_count(self, children: [Child], day: Date) -> Int {
  children.count(child => child.is_supported_on(day) and not @omits(child))
}

// The orders may be listed in any sequence.
pub fn in_force(orders: [Order], day: Date) -> read Order? {
  claim identical(result, governing(orders, day))

  var latest: read Order? = none
  for order in orders {
    if order.from > day { continue }
    if latest is some(found) and found.from > order.from { continue }
    latest = order
  }

  latest
}

// The monthly amount that's in force on this day.
fn monthly_amount(orders: [Order], children: [Child], day: Date) -> Amount {
  claim if succeeds { result.units == cents_on(orders, children, day) }

  order = in_force(orders, day) else return 0
  match order.monthly {
    :undivided(total) => if order.child_count(children, day) == 0 { 0 } else { total }
    :by_count(totals) => {
      count = order.child_count(children, day)
      if count == 0 { return 0 }
      totals.get(count - 1) else fail MissingAmount { totals, day, children: count }
    }
    :per_child(amounts) => {
      var total: Amount = 0
      for child in children {
        if child.is_supported_on(day) and amounts.get(child.name) is some(amount) {
          total = money.add(total, amount)
        }
      }

      total
    }
  }
}

// A prorated month is rounded once, to the nearest cent.
pub fn support_for(
  month: YearMonth,
  orders: [Order],
  children: [Child],
  proration: Proration,
) -> Amount {
  claim if succeeds {
    result.units == prorated(month, proration, day => cents_on(orders, children, day))
  }

  match proration {
    :whole_month => monthly_amount(orders, children, month.first_day())
    :by_day => {
      days = month.last_day().day
      var total: Money = 0
      for day in 1..days + 1 {
        invariant total.units == range_list(1, day)
          .sum(each => cents_on(orders, children, month.first_day().with_day(each)))

        total += monthly_amount(orders, children, month.first_day().with_day(day))
      }

      Amount.of(total.div(days, :half_up)) else panic("an average is within its items' range")
    }
  }
}
