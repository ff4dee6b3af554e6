// Keeps the account for one month: charges the support, applies what was received, and adds
// interest.
must only panic explicitly

part proofs/ledger

import time { Date }
import ./allocation { allocate, Debts, Priority, Split }
import ./money { Amount, Money }

// Percent a year.
pub type Rate = Decimal(3) where it >= 0

pub type Source = payment | direct_expense

// Anything that counts as support paid.
pub data Receipt {
  id: Text,
  source: Source,
  date: Date,
  amount: Amount,
  approved_with_change: Bool = false,
}

// Where the account stands between two months.
pub data Balance { arrears: Amount = 0, interest: Amount = 0, credit: Amount = 0 }
  where credit == 0 or (arrears == 0 and interest == 0)

// What the paying parent owes. It's negative if they have overpaid.
pub fn Balance.net(self) -> Money { @arrears + @interest - @credit }

// A receipt, what was owed when it arrived, and where it went.
pub data Application { receipt: Receipt, owed: Debts, split: Split }

pub data Statement {
  opening: Balance,
  support: Amount,
  applications: List<Application>,
  credit_used: Amount,
  interest_charged: Amount,
  closing: Balance,
}

pub spec fn Statement.receipts(self) -> [Receipt] { @applications.map(each => each.receipt) }

pub spec fn Statement.is_sound(self, priority: Priority) -> Bool {
  @applies_in_full(priority)
    and @tracks_debts()
    and @is_balanced()
    and @carries_over()
    and (@opening.credit == 0 or @interest_charged == 0)
}

// Each receipt is applied in full, by the order of priority.
spec fn Statement.applies_in_full(self, priority: Priority) -> Bool {
  every each in @applications {
    each.split.adds_up_to(each.receipt.amount) and each.split.follows(priority, each.owed)
  }
}

// Each receipt meets the debts that the month began with, less what earlier receipts paid.
spec fn Statement.tracks_debts(self) -> Bool {
  every at, each in @applications {
    is_left_after(each.owed, @applications[..at], @opening, @support)
  }
}

spec fn is_left_after(
  owed: Debts,
  earlier: [Application],
  opening: Balance,
  support: Amount,
) -> Bool {
  if earlier.last() is some(last) {
    owed.current == last.owed.current - last.split.paid.current
      and owed.arrears == last.owed.arrears - last.split.paid.arrears
      and owed.interest == last.owed.interest - last.split.paid.interest
  } else {
    owed == Debts { current: support, arrears: opening.arrears, interest: opening.interest }
  }
}

// The balance moves by exactly what was charged, less what was received.
spec fn Statement.is_balanced(self) -> Bool {
  @closing.net().units
    == @opening.net().units
      + @support.units
      + @interest_charged.units
      - @applications.sum(each => each.receipt.amount.units)
}

// The arrears of earlier months, in cents, that this month's receipts left unpaid.
spec fn Statement.old_arrears_left(self) -> Int {
  @opening.arrears.units - @applications.sum(each => each.split.paid.arrears.units)
}

// Credit covers what it can of the unpaid support, and the rest becomes arrears. Interest is kept
// apart from them, so it never bears interest itself.
spec fn Statement.carries_over(self) -> Bool {
  unpaid = @support.units - @applications.sum(each => each.split.paid.current.units)
  interest_paid = @applications.sum(each => each.split.paid.interest.units)
  held = @opening.credit.units + @applications.sum(each => each.split.surplus.units)
  @credit_used.units == min(held, unpaid)
    and @closing.arrears.units == @old_arrears_left() + unpaid - @credit_used.units
    and @closing.interest.units == @opening.interest.units - interest_paid + @interest_charged.units
    and @closing.credit.units == held - @credit_used.units
}

// A month's interest on this many cents.
pub spec fn interest_on(cents: Int, rate: Rate) -> Int {
  // A year has 12 months, the rate is out of 100, and its units are thousandths.
  divisor = 12 * 100 * 1000

  // Adding half the divisor rounds to the nearest cent, with halves up.
  (cents * rate.units + divisor / 2) / divisor
}

// The month's interest in cents, before any waiver.
pub spec fn Statement.full_interest(self, rate: Rate) -> Int {
  interest_on(@old_arrears_left(), rate)
}

// A twelfth of the yearly rate, to the nearest cent.
fn monthly_interest(arrears: Amount, rate: Rate) -> Amount {
  claim if succeeds { result.units == interest_on(arrears.units, rate) }

  units_in_whole = 100 * 1000  // A Rate counts thousandths of a percent.
  cents = arrears.units.mul_div(rate.units, 12 * units_in_whole, :half_up)
    else fail money.TooLarge {}
  Amount.of(Money.units(cents)) else fail money.TooLarge {}
}

// Applies the receipts in the order given. At the end of the month, credit covers any support
// that's unpaid, and the rest becomes arrears. Interest is simple, and is charged on the arrears of
// earlier months that are still unpaid then.
pub fn run_month(
  opening: Balance,
  support: Amount,
  receipts: [Receipt],
  priority: Priority,
  rate: Rate,
  max_interest: Amount? = none,
) -> Statement {
  claim if succeeds { result.opening == opening and result.support == support }
  claim if succeeds { result.receipts() == receipts }
  claim if succeeds { result.is_sound(priority) }
  claim if succeeds {
    full = result.full_interest(rate)
    result.interest_charged.units == min(full, max_interest?.units else full)
  }

  var owed = Debts { current: support, arrears: opening.arrears, interest: opening.interest }
  var credit = opening.credit, applications = List<Application>()
  for at, receipt in receipts {
    invariant applications.map(each => each.receipt) == receipts[..at]

    // Each receipt meets the debts that the last one left.
    invariant is_left_after(owed, applications, opening, support)

    invariant credit == 0 or (owed.arrears == 0 and owed.interest == 0)

    invariant owed.current.units
      == support.units - applications.sum(each => each.split.paid.current.units)
    invariant owed.arrears.units
      == opening.arrears.units - applications.sum(each => each.split.paid.arrears.units)
    invariant owed.interest.units
      == opening.interest.units - applications.sum(each => each.split.paid.interest.units)
    invariant credit.units
      == opening.credit.units + applications.sum(each => each.split.surplus.units)

    // Each receipt lowers the net debt by exactly its amount.
    invariant (owed.current + owed.arrears + owed.interest - credit).units
      == opening.net().units + support.units - applications.sum(each => each.receipt.amount.units)

    split = allocate(receipt.amount, owed, priority)
    applications.push(Application { receipt, owed, split })
    owed = owed.less(split.paid)
    credit = money.add(credit, split.surplus)
  }

  credit_used = min(credit, owed.current)
  accrued = monthly_interest(owed.arrears, rate)
  interest_charged = if max_interest is some(limit) { min(accrued, limit) } else { accrued }
  closing = Balance {
    arrears: money.add(owed.arrears, owed.current - credit_used),
    interest: money.add(owed.interest, interest_charged),
    credit: credit - credit_used,
  }

  Statement { opening, support, applications, credit_used, interest_charged, closing }
}
