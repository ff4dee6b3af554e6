// Divides one payment among the three kinds of debt, in an order of priority.
import ./money { Amount }

pub type Debt = current | arrears | interest

// The first debt is paid first.
pub type Priority = List<Debt>
  where it.size == 3 and it.has(:current) and it.has(:arrears) and it.has(:interest),
    "must list current, arrears and interest, once each"

// An amount for each kind of debt.
pub data Debts { current: Amount = 0, arrears: Amount = 0, interest: Amount = 0 }

// Where a payment went. The surplus is what remained after every debt was paid.
pub data Split { paid: Debts, surplus: Amount }

pub fn Debts.get(self, debt: Debt) -> Amount {
  // The rule of priority is stated in terms of this function, so it's pinned down here.
  claim if debt == :current { result == @current }
  claim if debt == :arrears { result == @arrears }
  claim if debt == :interest { result == @interest }

  match debt {
    :current => @current
    :arrears => @arrears
    :interest => @interest
  }
}

fn Debts.set(edit self, debt: Debt, amount: Amount) {
  match debt {
    :current => @current = amount
    :arrears => @arrears = amount
    :interest => @interest = amount
  }
}

pub fn Debts.less(self, paid: Debts) -> Debts {
  require paid.current <= @current, paid.arrears <= @arrears, paid.interest <= @interest

  Debts {
    current: @current - paid.current,
    arrears: @arrears - paid.arrears,
    interest: @interest - paid.interest,
  }
}

// The parts add up to the payment.
pub spec fn Split.adds_up_to(self, amount: Amount) -> Bool {
  @paid.current + @paid.arrears + @paid.interest + @surplus == amount
}

// No debt is overpaid, a debt gets nothing until those before it are paid in full, and there's a
// surplus only once they all are.
pub spec fn Split.follows(self, priority: Priority, owed: Debts) -> Bool {
  @paid.current <= owed.current
    and @paid.arrears <= owed.arrears
    and @paid.interest <= owed.interest
    and (@paid.get(priority[1]) == 0 or @paid.get(priority[0]) == owed.get(priority[0]))
    and (@paid.get(priority[2]) == 0 or @paid.get(priority[0]) == owed.get(priority[0]))
    and (@paid.get(priority[2]) == 0 or @paid.get(priority[1]) == owed.get(priority[1]))
    and (@surplus == 0 or @paid == owed)
}

pub fn allocate(amount: Amount, owed: Debts, priority: Priority) -> Split {
  claim result.adds_up_to(amount)
  claim result.follows(priority, owed)

  var split = Split { paid: Debts {}, surplus: amount }
  for rank in 0..3 {
    debt = priority[rank]
    part = min(split.surplus, owed.get(debt))
    split.paid.set(debt, part)
    split.surplus -= part
  }

  split
}
