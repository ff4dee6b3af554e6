// Refuses a case whose facts are ambiguous or contradict each other. The spec functions say what a
// consistent case is, and the code below them finds the first fault.
part of cases

// The facts aren't ambiguous, and don't contradict each other.
pub spec fn Case.is_consistent(self) -> Bool {
  names = @children.map(child => child.name)
  @children.size > 0
    and (@rules.no_extra_interest_through else @through) <= @through
    and children_are_consistent(@children)
    and orders_are_consistent(@old_orders, names)
    and orders_are_consistent(@new_orders, names)
    and receipts_are_consistent(@receipts(), @through)
    and settles_who_is_covered(@old_orders, @children)
    and settles_who_is_covered(@new_orders, @children)
    and @marks_follow_change()
    and @opening_comes_first()
    and @can_check(@certified_balances)
}

spec fn children_are_consistent(children: [Child]) -> Bool {
  every at, child in children {
    (child.support_starts else child.support_ends) <= child.support_ends
      and every earlier in 0..at { children[earlier].name != child.name }
  }
}

spec fn orders_are_consistent(history: [Order], names: [Text]) -> Bool {
  every at, order in history {
    names_only(order, names)
      and covers_is_consistent(order, names)
      and every earlier in 0..at { history[earlier].from != order.from }
  }
}

spec fn names_only(order: Order, names: [Text]) -> Bool {
  :per_child(amounts) = order.monthly else return true
  every name, _ in amounts { names.has(name) }
}

spec fn covers_is_consistent(order: Order, names: [Text]) -> Bool {
  covered = order.covers else return true
  order.monthly is not :per_child(_) and covered.size > 0 and every at, name in covered {
    names.has(name) and every earlier in 0..at { covered[earlier] != name }
  }
}

// Each order names its children, unless no child's support starts after its date.
spec fn settles_who_is_covered(history: [Order], children: [Child]) -> Bool {
  every order in history {
    order.monthly is :per_child(_)
      or order.covers is not none
      or every child in children { (child.support_starts else order.from) <= order.from }
  }
}

spec fn receipts_are_consistent(receipts: [Receipt], through: YearMonth) -> Bool {
  every at, receipt in receipts {
    receipt.date.year_month() <= through
      and every earlier in 0..at { receipts[earlier].id != receipt.id }
  }
}

// Only expenses are marked, and only in months that the change reaches.
spec fn Case.marks_follow_change(self) -> Bool {
  (every payment in @payments { not payment.approved_with_change })
    and every expense in @direct_expenses {
      if expense.approved_with_change { @is_changed_on(expense.date.year_month().last_day()) }
    }
}

// An opening balance's month is over before the statement's last month, the change and any receipt.
spec fn Case.opening_comes_first(self) -> Bool {
  opening = @opening_balance else return true
  opening.month < @through
    and not @is_changed_on(opening.month.last_day())
    and every receipt in @receipts() { opening.month < receipt.date.year_month() }
}

// Each balance is for a month of its own, after any opening balance and no later than `through`.
spec fn Case.can_check(self, balances: [CertifiedBalance]) -> Bool {
  every at, each in balances {
    each.month <= @through
      and (if @opening_balance is some(opening) { opening.month < each.month })
      and every earlier in 0..at { balances[earlier].month != each.month }
  }
}

// Fails if the facts are ambiguous or contradict each other. A case that has several faults is
// refused for the first that's found, so callers see the order of these steps.
pub fn Case.validate(self) fails Problem {
  claim succeeds == @is_consistent()

  if @children.is_empty() { fail Problem.no_children }
  @validate_waiver()
  names = validate_children(@children)
  validate_orders(@old_orders, :old_orders, names)
  validate_orders(@new_orders, :new_orders, names)
  validate_receipts(@receipts(), @through)
  require_covers(@old_orders, :old_orders, @children)
  require_covers(@new_orders, :new_orders, @children)

  // This comes before the opening balance, which would wrongly be said to count a marked expense.
  @validate_marks()
  @validate_opening()
  @validate_certified()
}

// A schedule charges interest in full, so it would ignore a waiver that outlasts the statement.
fn Case.validate_waiver(self) {
  if @rules.no_extra_interest_through is some(last) and last > @through {
    fail Problem.waiver_after_statement
  }
}

// Returns the children's names.
fn validate_children(children: [Child]) -> Set<Text> {
  claim succeeds == children_are_consistent(children)
  claim if succeeds { result.keys() == children.map(child => child.name) }

  var names = Set<Text>()
  for at, child in children {
    invariant names.keys() == children[..at].map(each => each.name)

    if names.has(child.name) { fail Problem.repeated_child(child.name) }
    names.add(child.name)
    if child.support_starts is some(start) and start > child.support_ends {
      fail Problem.support_ends_before_start(child.name)
    }
  }

  names
}

fn validate_orders(history: [Order], list: OrderList, names: Set<Text>) {
  claim succeeds == orders_are_consistent(history, names.keys())

  var dates = Set<Date>()
  for at, order in history {
    invariant dates.keys() == history[..at].map(each => each.from)

    if dates.has(order.from) { fail Problem.orders_on_same_date(order.from) }
    dates.add(order.from)
    if order.monthly is :per_child(amounts) {
      for name, _ in amounts {
        if not names.has(name) { fail Problem.unknown_child(name) }
      }
    }

    validate_covers(order, OrderId { list, from: order.from }, names)
  }
}

fn validate_covers(order: Order, id: OrderId, names: Set<Text>) {
  claim succeeds == covers_is_consistent(order, names.keys())

  covered = order.covers else return
  if order.monthly is :per_child(_) { fail Problem.covers_on_per_child(id) }
  if covered.is_empty() { fail Problem.empty_covers(id) }
  for at, name in covered {
    if not names.has(name) { fail Problem.unknown_child(name) }
    if covered[..at].has(name) { fail Problem.repeated_in_covers(id, name) }
  }
}

fn validate_receipts(receipts: [Receipt], through: YearMonth) {
  claim succeeds == receipts_are_consistent(receipts, through)

  var ids = Set<Text>()
  for at, receipt in receipts {
    invariant ids.keys() == receipts[..at].map(each => each.id)

    if ids.has(receipt.id) { fail Problem.repeated_id(receipt.id) }
    ids.add(receipt.id)
    if receipt.date.year_month() > through { fail Problem.after_statement(receipt.id) }
  }
}

// An order may or may not be for a child whose support starts after it, and a wrong guess would
// charge a parent too much or too little.
fn require_covers(history: [Order], list: OrderList, children: [Child]) {
  claim succeeds == settles_who_is_covered(history, children)

  for order in history {
    if order.monthly is :per_child(_) or order.covers is not none { continue }
    for child in children {
      if child.support_starts is some(start) and start > order.from {
        fail Problem.missing_covers(OrderId { list, from: order.from }, child.name)
      }
    }
  }
}

fn Case.validate_marks(self) {
  claim succeeds == @marks_follow_change()

  for payment in @payments {
    if payment.approved_with_change { fail Problem.marked_payment(payment.id) }
  }

  // No month before the effective date may change, so the new account couldn't count one there.
  effective = @effective_date()
  for expense in @direct_expenses {
    if expense.approved_with_change and expense.date.year_month() < effective.year_month() {
      fail Problem.marked_before_change(expense.id, effective)
    }
  }
}

fn Case.validate_opening(self) {
  claim succeeds == @opening_comes_first()

  month = @opening_balance?.month else return
  if month >= @through { fail Problem.opening_not_before_through(month) }

  // This comes before the receipts, since an earlier balance may need them.
  effective = @effective_date()
  if effective.year_month() <= month { fail Problem.change_before_opening(effective, month) }

  for receipt in @receipts() {
    if receipt.date.year_month() <= month { fail Problem.receipt_before_opening(receipt.id) }
  }
}

fn Case.validate_certified(self) {
  claim succeeds == @can_check(@certified_balances)

  var months = Set<YearMonth>()
  for at, CertifiedBalance { month, .. } in @certified_balances {
    invariant months.keys() == @certified_balances[..at].map(each => each.month)

    if month > @through { fail Problem.certified_after_statement(month) }
    if @opening_balance is some(opening) and month <= opening.month {
      fail Problem.certified_before_opening(month)
    }

    if months.has(month) { fail Problem.repeated_certified_month(month) }
    months.add(month)
  }
}
