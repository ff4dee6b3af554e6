// Tries generated cases against a slow, plain model that works in cents, a day at a time. The model
// shares only the input types with the library.
import time { Date, YearMonth }
import ./allocation { Priority }
import ./cases { Case, Entry, Rules }
import ./catch_up
import ./ledger { Balance, Rate, Statement }
import ./money { Amount, Money }
import ./orders { Child, Order, Proration, Terms }
import ./recalculation { recalculate }
import ./recovery
import ./samples { date, month }

// Dates fall in 2024, and so meet each other and a leap day.
type Day = Int where 0 <= it <= 365
type Cents = Int where 0 <= it <= 90_000
type Few = Int where 0 <= it <= 11
type Kind = per_child | by_count | undivided

data OrderSketch { from: Day, kind: Kind, first: Cents, second: Cents }

data Sketch {
  ana_months: Few,
  ben_starts: Day?,
  ben_extra_days: Day,
  old_orders: List<OrderSketch>,
  new_order: OrderSketch,
  later_order: OrderSketch?,
  filed: Day,
  months_back: Few?,
  receipts: List<(Day, Cents, Bool)>,
  monthly_payment: Cents,
  proration: Proration,
  priority: Few,
  percent: Few,
  waiver: Few?,
  plan_months: Few,
  minimum: Cents,
}

const priorities: List<Priority> = [
  [:current, :arrears, :interest],
  [:current, :interest, :arrears],
  [:arrears, :current, :interest],
  [:arrears, :interest, :current],
  [:interest, :current, :arrears],
  [:interest, :arrears, :current],
]

fn day(offset: Int) -> Date {
  date("2024-01-01").plus_days(offset) else panic("that's a date")
}

fn to_orders(sketches: [OrderSketch]) -> List<Order> {
  var history = List<Order>()
  for sketch in sketches {
    if history.any(order => order.from == day(sketch.from)) { continue }
    first: Amount = Money.units(sketch.first)
    second: Amount = Money.units(sketch.second)
    monthly: Terms = match sketch.kind {
      :per_child => :per_child(Map.of_pairs([("Ana", first), ("Ben", second)]))
      :by_count => :by_count([first, second])
      :undivided => :undivided(first)
    }

    history.push(Order { from: day(sketch.from), monthly })
  }

  history
}

fn Sketch.to_case(self) -> Case {
  var payments = List.filled_by(12, i => Entry {
    id: "m{i}",
    date: day(i * 31),
    amount: Money.units(@monthly_payment),
  })

  var direct_expenses = List<Entry>()
  for at, (offset, cents, is_expense) in @receipts {
    entry = Entry { id: "r{at}", date: day(offset), amount: Money.units(cents) }
    if is_expense { direct_expenses.push(entry) } else { payments.push(entry) }
  }

  Case {
    children: [
      Child { name: "Ana", support_ends: day(@ana_months * 61) },
      Child {
        name: "Ben",
        support_starts: @ben_starts.map(offset => day(offset)),
        support_ends: day(365 + @ben_extra_days),
      },
    ],
    old_orders: to_orders(@old_orders),
    new_orders: to_orders([@new_order, @later_order else @new_order]),
    filed: day(@filed),
    payments,
    direct_expenses,
    through: month("2024-12"),
    rules: Rules {
      backdating: if @months_back is some(months) {
        :months_before_filing(months)
      } else {
        :unlimited
      },
      proration: @proration,
      priority: priorities[@priority % 6],
      yearly_interest_percent: Rate(@percent * 2),
      no_extra_interest_through: @waiver.map(index => YearMonth { year: 2024, month: index + 1 }),
      catch_up: catch_up.Rules { months: @plan_months + 1 },
      recovery: recovery.Rules {
        months: @plan_months + 1,
        protected_minimum: Money.units(@minimum),
      },
    },
  }
}

// A new order governs a day once it has begun, unless the day is too long before the filing.
fn model_orders(case: Case, today: Date, is_revised: Bool) -> List<Order> {
  is_reachable = match case.rules.backdating {
    :unlimited => true
    :months_before_filing(n) => today >= (case.filed.plus_months(-n) else panic("that's a date"))
  }

  begun = case.new_orders.filter(order => order.from <= today)
  if is_revised and is_reachable and not begun.is_empty() { return begun }
  case.old_orders.filter(order => order.from <= today)
}

fn model_rate(case: Case, today: Date, is_revised: Bool) -> Int {
  begun = model_orders(case, today, is_revised).sorted_by(order => order.from)
  order = begun.last() else return 0
  children =
    case.children.filter(child => (child.support_starts else today) <= today <= child.support_ends)
  if children.is_empty() { return 0 }
  match order.monthly {
    :per_child(amounts) => children.sum(child => amounts[child.name].units)
    :by_count(totals) => totals[children.size - 1].units
    :undivided(total) => total.units
  }
}

fn model_support(case: Case, period: YearMonth, is_revised: Bool) -> Int {
  days = period.first_day().through(period.last_day())
  if case.rules.proration == :whole_month { return model_rate(case, days[0], is_revised) }
  (2 * days.sum(today => model_rate(case, today, is_revised)) + days.size) / (2 * days.size)
}

// `splits` has each receipt's id, and its parts for current, arrears, interest and credit.
data Figures { support: Int, splits: List<(Text, [Int; 4])>, interest: Int, closing: [Int; 3] }

// `original` is the account under the old orders, when this is the revised one.
fn model_account(case: Case, months: [YearMonth], original: List<Figures>?) -> List<Figures> {
  var account = List<Figures>(), owed = [0, 0, 0], credit = 0
  for at, period in months {
    support = model_support(case, period, original is not none)
    owed[0] = support
    var splits = List<(Text, [Int; 4])>()
    for today in period.first_day().through(period.last_day()) {
      for entry in (case.payments + case.direct_expenses).filter(each => each.date == today) {
        var parts = [0, 0, 0, entry.amount.units]
        for debt in case.rules.priority {
          slot = match debt {
            :current => 0
            :arrears => 1
            :interest => 2
          }

          parts[slot] = min(parts[3], owed[slot])
          parts[3] -= parts[slot]
          owed[slot] -= parts[slot]
        }

        credit += parts[3]
        splits.push((entry.id, parts))
      }
    }

    var interest = (owed[1] * case.rules.yearly_interest_percent.units + 600_000) / 1_200_000
    if original is some(figures)
        and case.rules.no_extra_interest_through is some(last)
        and period <= last {
      interest = min(interest, figures[at].interest)
    }

    owed[1] += max(owed[0] - credit, 0)
    owed[2] += interest
    credit = max(credit - owed[0], 0)
    account.push(Figures { support, splits, interest, closing: [owed[1], owed[2], credit] })
  }

  account
}

fn figures_of(statement: Statement) -> Figures {
  closing = statement.closing
  Figures {
    support: statement.support.units,
    splits: statement.applications.map(each => {
      paid = each.split.paid
      (
        each.receipt.id,
        [paid.current.units, paid.arrears.units, paid.interest.units, each.split.surplus.units],
      )
    }),
    interest: statement.interest_charged.units,
    closing: [closing.arrears.units, closing.interest.units, closing.credit.units],
  }
}

test "both accounts match the model" (sketch: Sketch) {
  case = sketch.to_case()
  rows = recalculate(case).months
  months = month("2024-01").through(month("2024-12"))
  original = model_account(case, months, none)
  expect rows.map(row => row.month) == months
  expect rows.map(row => figures_of(row.original)) == original
  expect rows.map(row => figures_of(row.revised)) == model_account(case, months, original)
}

test "a parent who follows the schedule ends where it says" (sketch: Sketch) {
  var case = sketch.to_case()
  var promised = Balance {}, to_pay = Map<YearMonth, Amount>()
  match recalculate(case).schedule {
    :settled => {}
    :catch_up(plan) => {
      expect plan.installments.size <= case.rules.catch_up.months
      for each in plan.installments { to_pay[each.month] = each.to_pay }
    }
    :recovery(plan) => {
      promised.credit = plan.unrecovered
      for each in plan.deductions { to_pay[each.month] = each.to_pay }
    }
  }

  // Every schedule is over by the end of 2025.
  case.through = month("2025-12")
  for period in month("2025-01").through(case.through) {
    support = Money.units(model_support(case, period, true))
    amount = to_pay.get(period) else support
    expect amount >= min(support, case.rules.recovery.protected_minimum)
    case.payments.push(Entry { id: "{period}", date: period.first_day(), amount })
  }

  expect recalculate(case).months.last()?.revised.closing == promised
}

test "less support never leaves the paying parent owing more, nor more support less" (
  sketch: Sketch,
) {
  var never_raised = true, never_lowered = true
  for row in recalculate(sketch.to_case()).months {
    if row.revised.support > row.original.support { never_raised = false }
    if row.revised.support < row.original.support { never_lowered = false }
    if never_raised { expect row.difference() <= 0 }
    if never_lowered { expect row.difference() >= 0 }
  }
}
