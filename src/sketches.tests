// Turns generated values into valid cases.
import time { Date, YearMonth }
import ./allocation { Priority }
import ./cases { Case, CatchUpRules, CertifiedBalance, Entry, RecoveryRules, Rules }
import ./ledger { Rate }
import ./money { Amount, Money }
import ./orders { Child, Order, Proration, Terms }
import ./samples { date }

// A case's dates are counted in days from January 1 of its first year. They span three years, and a
// statement at most two, so an order or a child's support may start after it.
type Day = Int where 0 <= it <= 1095
type MonthIndex = Int where 0 <= it <= 23
type Cents = Int where 0 <= it <= 90_000
type Few = Int where 0 <= it <= 11
type Thousandths = Int where 0 <= it <= 30_000
type Kind = per_child | by_count | undivided
type ReceiptKind = payment | expense | marked_expense

// Between them, these meet an ordinary leap year and both kinds of century.
table Start | year: Int {
  ordinary  | 2023
  leap      | 2024
  long_leap | 1999
  no_leap   | 2099
}

pub data ChildSketch { starts: Day?, days: Day }

// An order that names its children leaves out each one whose flag is set.
data OrderSketch {
  from: Day,
  kind: Kind,
  amounts: [Cents; 3],
  has_covers: Bool,
  left_out: [Bool; 3],
}

pub type BalanceSketch = debt(arrears: Cents, interest: Cents) | credit(Cents)

pub fn BalanceSketch.certified_for(self, month: YearMonth) -> CertifiedBalance {
  match self {
    :debt(arrears, interest) => {
      CertifiedBalance { month, arrears: cents(arrears), interest: cents(interest) }
    }
    :credit(credit) => CertifiedBalance { month, credit: cents(credit) }
  }
}

pub data Sketch {
  start: Start,
  last_month: MonthIndex,
  eldest: ChildSketch,
  younger: [ChildSketch?; 2],
  old_orders: List<OrderSketch>,
  new_order: OrderSketch,
  other_new_orders: [OrderSketch?; 2],
  filed: Day,
  months_back: MonthIndex?,
  opening: (Few, BalanceSketch)?,  // How many months earlier it is than it has to be.
  receipts: List<(Day, Cents, ReceiptKind)>,
  monthly_payment: (MonthIndex, Cents)?,  // Its first month, and its amount.
  proration: Proration,
  priority: Few,
  rate: Thousandths,
  waiver: MonthIndex?,
  catch_up_months: Few,
  installment: Cents?,
  recovery_months: Few,
  minimum: Cents,
}

const names: List<Text> = ["Ana", "Ben", "Cy"]

const priorities: List<Priority> = [
  [:current, :arrears, :interest],
  [:current, :interest, :arrears],
  [:arrears, :current, :interest],
  [:arrears, :interest, :current],
  [:interest, :current, :arrears],
  [:interest, :arrears, :current],
]

fn cents(count: Int) -> Amount { Money.units(count) }

fn Sketch.day(self, offset: Int) -> Date {
  date("{@start.year}-01-01").plus_days(offset) else panic("that's a date")
}

fn Sketch.month_at(self, index: Int) -> YearMonth {
  @day(0).year_month().plus_months(index) else panic("that's a month")
}

pub fn Sketch.to_child(self, name: Str, sketch: ChildSketch) -> Child {
  Child {
    name,
    support_starts: sketch.starts.map(offset => @day(offset)),
    support_ends: @day((sketch.starts else 0) + sketch.days),
  }
}

fn Sketch.to_children(self) -> List<Child> {
  sketches = [@eldest] + @younger.filter_map(each => each)
  List.filled_by(sketches.size, at => @to_child(names[at], sketches[at]))
}

fn Sketch.to_orders(self, sketches: [OrderSketch]) -> List<Order> {
  children = @to_children()
  var history = List<Order>()
  for sketch in sketches {
    from = @day(sketch.from)
    if history.any(order => order.from == from) { continue }

    var shares = Map<Text, Amount>()
    for at, child in children {
      if not sketch.left_out[at] { shares[child.name] = cents(sketch.amounts[at]) }
    }

    monthly: Terms = match sketch.kind {
      :per_child => :per_child(shares)
      :by_count => :by_count(sketch.amounts.map(each => cents(each)))
      :undivided => :undivided(cents(sketch.amounts[0]))
    }

    covers: List<Text>? = if sketch.kind == :per_child {
      none
    } else if sketch.has_covers and shares.size > 0 {
      shares.keys().reversed()
    } else if children.any(child => (child.support_starts else from) > from) {
      children.map(child => child.name)
    } else {
      none
    }

    history.push(Order { from, monthly, covers })
  }

  history
}

fn Sketch.to_rules(self) -> Rules {
  Rules {
    backdating: if @months_back is some(months) {
      :months_before_filing(months)
    } else {
      :unlimited
    },
    proration: @proration,
    priority: priorities[@priority % 6],
    yearly_interest_percent: Rate.units(@rate),
    no_extra_interest_through: @waiver.map(index => @month_at(index % (@last_month + 1))),
    catch_up: CatchUpRules {
      months: @catch_up_months + 1,
      installment: @installment.map(each => cents(each)),
    },
    recovery: RecoveryRules { months: @recovery_months + 1, protected_minimum: cents(@minimum) },
  }
}

pub fn Sketch.to_case(self) -> Case {
  var payments = List<Entry>(), direct_expenses = List<Entry>()
  if @monthly_payment is some((first, amount)) {
    for index in first..=@last_month {
      payments.push(Entry {
        id: "m{index}",
        date: @month_at(index).first_day(),
        amount: cents(amount),
      })
    }
  }

  through = @month_at(@last_month)
  statement_days = @day(0).through(through.last_day()).size
  for at, (offset, amount, kind) in @receipts {
    entry = Entry {
      id: "r{at}",
      date: @day(offset % statement_days),
      amount: cents(amount),
      approved_with_change: kind == :marked_expense,
    }

    if kind == :payment { payments.push(entry) } else { direct_expenses.push(entry) }
  }

  var case = Case {
    children: @to_children(),
    old_orders: @to_orders(@old_orders),
    new_orders: @to_orders([@new_order] + @other_new_orders.filter_map(each => each)),
    filed: @day(@filed),
    payments,
    direct_expenses,
    through,
    rules: @to_rules(),
  }

  // A mark before the change's month would be refused, so that expense is an ordinary one.
  effective_month = case.effective_date().year_month()
  for edit expense in case.direct_expenses {
    if expense.date.year_month() < effective_month { expense.approved_with_change = false }
  }

  if @opening is some((months_early, balance)) {
    month =
      min(through, effective_month).plus_months(-1 - months_early) else panic("that's a month")
    replace_history(edit case, balance.certified_for(month))
  }

  case
}

// Puts a balance in the place of all that was received up to the end of its month.
pub fn replace_history(edit case: Case, opening: CertifiedBalance) {
  case.opening_balance = opening
  case.payments.retain(entry => entry.date.year_month() > opening.month)
  case.direct_expenses.retain(entry => entry.date.year_month() > opening.month)
}

// Leaves a `by_count` order with an amount for one child only.
pub fn drop_later_counts(edit order: Order) {
  if edit order.monthly is :by_count(totals) { totals.truncate(1) }
}
