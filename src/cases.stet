// The facts of a case, and the local rules.
must only panic explicitly

part cases/change, cases/validation, proofs/cases

import json { Json }
import time { Date, YearMonth }
import ./allocation { Priority }
import ./calendar { Months }
import ./ledger { Balance, Rate, Receipt, Source }
import ./money { Amount }
import ./orders { cents_on, Child, Order, prorated, Proration }
import ./problems { OrderId, OrderList, Problem }

// A payment, or an approved direct expense.
pub data Entry {
  id: Text,
  date: Date,
  amount: Amount,

  // Marks an expense that the court approved in the ruling that changed the order. The agency's
  // record doesn't have it yet, so only the new account counts it.
  approved_with_change: Bool = false,
}

// What the support agency says stood at the end of a month.
pub data CertifiedBalance {
  month: YearMonth,
  arrears: Amount = 0,
  interest: Amount = 0,
  credit: Amount = 0,
} where credit == 0 or (arrears == 0 and interest == 0), "can't have both a credit and a debt"

pub fn CertifiedBalance.balance(self) -> Balance {
  // Other claims are stated in terms of this function, so it's pinned down here.
  claim result.arrears == @arrears and result.interest == @interest and result.credit == @credit

  Balance { arrears: @arrears, interest: @interest, credit: @credit }
}

pub type MonthsBack = Int where it >= 0

// How far back a change may reach. With 0 months, it reaches the filing date.
pub type Backdating = unlimited | months_before_filing(MonthsBack)

// The schedule runs for at most `months`. If no installment is given, it's the smallest that clears
// the debt in that time.
pub data CatchUpRules { months: Months, installment: Amount? = none }

// The credit is spread evenly over `months`, and takes longer where the minimum holds it back.
// It comes back faster if support would otherwise end first.
pub data RecoveryRules { months: Months, protected_minimum: Amount }

// The credit divided by `months`, in cents and rounded up.
pub spec fn RecoveryRules.even_cents(self, credit: Amount) -> Int {
  (credit.units + @months - 1) / @months
}

pub data Rules {
  backdating: Backdating,
  proration: Proration,
  priority: Priority,
  yearly_interest_percent: Rate,
  catch_up: CatchUpRules,
  recovery: RecoveryRules,

  // For places where a backdated increase bears no interest until the court has decided it. Up to
  // and including this month, no more interest is charged than the old orders would have charged.
  no_extra_interest_through: YearMonth? = none,
}

pub fn Rules.waives_extra_interest(self, month: YearMonth) -> Bool {
  @no_extra_interest_through is some(last) and month <= last
}

pub type NewOrders = List<Order> where it.size > 0, "must have at least one order"

pub data Case is Json {
  children: List<Child>,
  old_orders: List<Order>,
  new_orders: NewOrders,  // These replace the old orders from the effective date on.
  filed: Date,  // When the change was applied for.
  opening_balance: CertifiedBalance? = none,  // It stands for every month up to its own.
  payments: List<Entry> = [],
  direct_expenses: List<Entry> = [],
  certified_balances: List<CertifiedBalance> = [],  // These are only checked against.
  through: YearMonth,  // The statement's last month. Later months are the future.
  rules: Rules,
}

fn Entry.receipt(self, source: Source) -> Receipt {
  Receipt {
    id: @id,
    source,
    date: @date,
    amount: @amount,
    approved_with_change: @approved_with_change,
  }
}

// The payments and then the direct expenses, as they were supplied.
pub fn Case.receipts(self) -> List<Receipt> {
  claim result.map(each => (each.id, each.date, each.amount, each.approved_with_change))
    == (@payments + @direct_expenses).map(
      each => (each.id, each.date, each.amount, each.approved_with_change)
    )
  claim every at, each in result { (each.source == :payment) == (at < @payments.size) }

  @payments.map(entry => entry.receipt(:payment))
    + @direct_expenses.map(entry => entry.receipt(:direct_expense))
}

// The two cases differ at most in what was received, and in their certified balances.
pub spec fn Case.has_terms_of(self, other: Case) -> Bool {
  @children == other.children
    and identical(@old_orders, other.old_orders)
    and identical(@new_orders, other.new_orders)
    and @filed == other.filed
    and @through == other.through
    and @rules == other.rules
}

// This is the other case with its marked expenses left out.
pub spec fn Case.is_unmarked_part_of(self, other: Case) -> Bool {
  other.has_terms_of(self)
    and @opening_balance == other.opening_balance
    and @certified_balances == other.certified_balances
    and @payments == other.payments
    and @direct_expenses == other.direct_expenses.filter(each => not each.approved_with_change)
}
