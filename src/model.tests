// Tries generated cases against a slow, plain model that works in cents, a day at a time. The model
// shares only types with the library.
import time { Date, YearMonth }
import ./cases { Case, Entry }
import ./ledger { Balance, Statement }
import ./money { Amount, Money }
import ./orders { MissingAmount, Order }
import ./recalculation { recalculate }
import ./sketches { drop_later_counts, Sketch }
import ./warnings { BelowMinimum, ChildLeftOut, EndsBeforeChange, OldOrderReplaced, Warning }

// A new order governs a day once it has begun, unless the day is too long before the filing.
fn model_is_changed(case: Case, today: Date) -> Bool {
  is_reachable = match case.rules.backdating {
    :unlimited => true
    :months_before_filing(n) => today >= (case.filed.plus_months(-n) else panic("that's a date"))
  }

  is_reachable and case.new_orders.any(order => order.from <= today)
}

fn model_orders(case: Case, today: Date, is_revised: Bool) -> List<Order> {
  if is_revised and model_is_changed(case, today) {
    return case.new_orders.filter(order => order.from <= today)
  }

  case.old_orders.filter(order => order.from <= today)
}

fn model_rate(case: Case, today: Date, is_revised: Bool) -> Int {
  begun = model_orders(case, today, is_revised).sorted_by(order => order.from)
  order = begun.last() else return 0
  children = case.children
    .filter(child => order.covers?.has(child.name) else true)
    .filter(child => (child.support_starts else today) <= today <= child.support_ends)
  if children.is_empty() { return 0 }
  match order.monthly {
    :per_child(amounts) => children.sum(child => amounts.get(child.name)?.units else 0)
    :by_count(totals) => totals[children.size - 1].units
    :undivided(total) => total.units
  }
}

fn model_support(case: Case, period: YearMonth, is_revised: Bool) -> Int {
  days = period.first_day().through(period.last_day())
  if case.rules.proration == :whole_month { return model_rate(case, days[0], is_revised) }
  (2 * days.sum(today => model_rate(case, today, is_revised)) + days.size) / (2 * days.size)
}

// The statement runs from the month after the opening balance's, or else from the first month with
// an order in force or a receipt.
fn model_months(case: Case) -> List<YearMonth> {
  if case.opening_balance is some(opening) {
    return months_later(opening.month, 1).through(case.through)
  }

  entries = case.payments + case.direct_expenses
  var first = case.through
  for period in YearMonth { year: case.through.year - 2, month: 1 }.through(case.through) {
    has_order = not model_orders(case, period.last_day(), true).is_empty()
    has_receipt = entries.any(entry => entry.date.year_month() == period)
    if has_order or has_receipt { first = min(first, period) }
  }

  first.through(case.through)
}

// `splits` has each receipt's id, and its parts for current, arrears, interest and credit.
data Figures { support: Int, splits: List<(Text, [Int; 4])>, interest: Int, closing: [Int; 3] }

// `original` is the account under the old orders, when this is the revised one.
fn model_account(case: Case, months: [YearMonth], original: List<Figures>?) -> List<Figures> {
  var account = List<Figures>(), owed = [0, 0, 0], credit = 0
  if case.opening_balance is some(opening) {
    owed = [0, opening.arrears.units, opening.interest.units]
    credit = opening.credit.units
  }

  for at, period in months {
    support = model_support(case, period, original is not none)
    owed[0] = support
    var splits = List<(Text, [Int; 4])>()
    for today in period.first_day().through(period.last_day()) {
      for entry in (case.payments + case.direct_expenses).filter(each => each.date == today) {
        if entry.approved_with_change and original is none { continue }
        var parts = [0, 0, 0, entry.amount.units]
        for debt in case.rules.priority {
          slot = match debt {
            :current => 0
            :arrears => 1
            :interest => 2
          }

          parts[slot] = min(parts[3], owed[slot])
          parts[3] -= parts[slot]
          owed[slot] -= parts[slot]
        }

        credit += parts[3]
        splits.push((entry.id, parts))
      }
    }

    var interest = (owed[1] * case.rules.yearly_interest_percent.units + 600_000) / 1_200_000
    if original is some(figures)
        and case.rules.no_extra_interest_through is some(last)
        and period <= last {
      interest = min(interest, figures[at].interest)
    }

    owed[1] += max(owed[0] - credit, 0)
    owed[2] += interest
    credit = max(credit - owed[0], 0)
    account.push(Figures { support, splits, interest, closing: [owed[1], owed[2], credit] })
  }

  account
}

fn figures_of(statement: Statement) -> Figures {
  closing = statement.closing
  Figures {
    support: statement.support.units,
    splits: statement.applications.map(each => {
      paid = each.split.paid
      (
        each.receipt.id,
        [paid.current.units, paid.arrears.units, paid.interest.units, each.split.surplus.units],
      )
    }),
    interest: statement.interest_charged.units,
    closing: [closing.arrears.units, closing.interest.units, closing.credit.units],
  }
}

test "both accounts match the model" (sketch: Sketch) {
  case = sketch.to_case()
  rows = recalculate(case).months
  months = model_months(case)
  original = model_account(case, months, none)
  expect rows.map(row => row.month) == months
  expect rows.map(row => figures_of(row.original)) == original
  expect rows.map(row => figures_of(row.revised)) == model_account(case, months, original)
}

fn months_later(period: YearMonth, count: Int) -> YearMonth {
  period.plus_months(count) else panic("that's a month")
}

test "a parent who follows the schedule ends where it says" (sketch: Sketch) {
  var case = sketch.to_case()
  var promised = Balance {}, to_pay = Map<YearMonth, Amount>()

  // Every child's support has ended within six years.
  var last = months_later(case.through, 72)
  match recalculate(case).schedule {
    :settled => {}
    :catch_up(plan) => {
      expect plan.installments.size <= case.rules.catch_up.months
      for each in plan.installments { to_pay[each.month] = each.to_pay }

      // Only a fixed installment may leave a debt, which then goes on bearing interest.
      if case.rules.catch_up.installment is not none and plan.remaining != Balance {} {
        promised = plan.remaining
        last = months_later(case.through, case.rules.catch_up.months)
      }
    }
    :recovery(plan) => {
      promised = Balance { credit: plan.unrecovered }
      for each in plan.deductions { to_pay[each.month] = each.to_pay }
    }
  }

  for period in months_later(case.through, 1).through(last) {
    support = Money.units(model_support(case, period, true))
    amount = to_pay.get(period) else support
    expect amount >= min(support, case.rules.recovery.protected_minimum)
    case.payments.push(Entry { id: "{period}", date: period.first_day(), amount })
  }

  case.through = last
  expect recalculate(case).months.last()?.revised.closing == promised
}

// What each month deducts, when each has this much room above the minimum.
fn model_deductions(share: Int, credit: Int, rooms: [Int]) -> List<Int> {
  var left = credit, deductions = List<Int>()
  for room in rooms {
    deductions.push(min(share, min(left, room)))
    left -= deductions[deductions.size - 1]
  }

  deductions
}

test "the even share is raised just enough to recover all that the minimum allows" (
  sketch: Sketch,
) {
  case = sketch.to_case()
  result = recalculate(case)
  :recovery(plan) = result.schedule else return
  credit = result.months[result.months.size - 1].revised.closing.credit.units
  rules = case.rules.recovery
  future = months_later(case.through, 1).through(months_later(case.through, 72))
  rooms =
    future.map(period => max(model_support(case, period, true) - rules.protected_minimum.units, 0))

  most = min(credit, rooms.sum())
  expect plan.unrecovered.units == credit - most

  deducted = future.map(
    period => plan.deductions.first_where(each => each.month == period)?.deducted.units else 0
  )
  even = credit.ceil_div(rules.months)
  share = max(even, deducted.max() else 0)
  expect deducted == model_deductions(share, credit, rooms)
  expect share == even or model_deductions(share - 1, credit, rooms).sum() < most
}

test "a refusal for a missing amount quotes an order that lacks it on that day" (
  sketch: Sketch,
  is_old_short: Bool,
) {
  var case = sketch.to_case()
  if is_old_short {
    for edit order in case.old_orders { drop_later_counts(edit order) }
  } else {
    for edit order in case.new_orders { drop_later_counts(edit order) }
  }

  _ = recalculate(case) catch MissingAmount(missing) {
    order = model_orders(case, missing.day, not is_old_short).max_by(each => each.from)
    expect order?.monthly is some(:by_count(totals))
      and totals.size < missing.children
      and "{missing}".contains("{totals}")
    return
  }
}

// Goes through every day on which a child is supported, even after `through`.
fn model_children_left_out(case: Case) -> List<Warning> {
  var found = Set<(Date, Text)>()
  first = case.new_orders.map(order => order.from).min() else panic("there's a new order")
  for child in case.children {
    for today in (child.support_starts else first).through(child.support_ends) {
      if not model_is_changed(case, today) { continue }
      begun = model_orders(case, today, true)
      order = begun.max_by(each => each.from) else panic("a new order has begun")
      names: List<Text>? = if order.monthly is :per_child(amounts) {
        amounts.keys()
      } else {
        order.covers
      }

      if names?.has(child.name) == false { found.add((order.from, child.name)) }
    }
  }

  found.keys().sorted().map(((from, child)) => Warning.child_left_out(ChildLeftOut { from, child }))
}

// Finds each child whose support stops on a day when a new order has begun, but can't yet govern.
fn model_early_ends(case: Case) -> List<Warning> {
  var found = List<Warning>()
  for child in case.children.sorted_by(each => (each.support_ends, each.name[..])) {
    today = child.support_ends.plus_days(1) else panic("that's a date")
    if case.new_orders.any(order => order.from <= today) and not model_is_changed(case, today) {
      facts = EndsBeforeChange { child: child.name, support_ends: child.support_ends }
      found.push(:ends_before_change(facts))
    }
  }

  found
}

// Finds each old order that starts while a new order of an earlier date stands.
fn model_replaced_orders(case: Case) -> List<Warning> {
  case.old_orders.map(order => order.from).sorted().filter_map(from => {
    latest = try case.new_orders.map(order => order.from).filter(each => each <= from).max()
    if latest == from { return none }
    Warning.old_order_replaced(OldOrderReplaced { from })
  })
}

// Works out the credit that each month used from the model's own balances.
fn model_short_months(case: Case) -> List<Warning> {
  months = model_months(case)
  minimum = case.rules.recovery.protected_minimum.units
  var short = List<YearMonth>(), total = 0
  var credit = case.opening_balance?.credit.units else 0
  for at, figures in model_account(case, months, model_account(case, months, none)) {
    used = credit + figures.splits.sum(((_, parts)) => parts[3]) - figures.closing[2]
    credit = figures.closing[2]
    if not model_is_changed(case, months[at].last_day()) { continue }
    if used > 0 and figures.support - used < minimum {
      short.push(months[at])
      total += min(minimum, figures.support) - (figures.support - used)
    }
  }

  first = short.first() else return []
  last = short[short.size - 1]
  [:below_minimum(BelowMinimum { first, last, shortfall: Money.units(total) })]
}

test "a result has exactly the model's warnings, in order" (sketch: Sketch, is_reversed: Bool) {
  var case = sketch.to_case()
  if is_reversed { case.children.reverse() }
  expect recalculate(case).warnings
    == model_children_left_out(case)
      + model_early_ends(case)
      + model_replaced_orders(case)
      + model_short_months(case)
}
