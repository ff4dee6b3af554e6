// Lemmas about a case's support and its receipts.
part of cases

// A month that ends before the effective date keeps its support.
pub proof fn earlier_support_stands(case: Case, month: YearMonth) {
  claim if month < case.effective_date().year_month() {
    case.revised_support(month) == case.old_support(month)
  }
}

// What was received has no part in what's due.
pub proof fn same_support(case: Case, other: Case, month: YearMonth) {
  require case.has_terms_of(other)
  claim case.old_support(month) == other.old_support(month)
  claim case.revised_support(month) == other.revised_support(month)
}

// Leaving out the marked expenses leaves out just the marked receipts.
pub proof fn receipts_without_marked(case: Case, plain: Case) {
  require case.is_consistent(), plain.is_unmarked_part_of(case)
  claim plain.receipts() == case.receipts().filter(each => not each.approved_with_change)

  payments = case.payments.map(entry => entry.receipt(:payment))
  prove case.receipts()
    == payments + case.direct_expenses.map(entry => entry.receipt(:direct_expense))
  prove plain.receipts()
    == payments + plain.direct_expenses.map(entry => entry.receipt(:direct_expense))
  expenses_keep_marks(case.direct_expenses)
}

proof fn expenses_keep_marks(expenses: [Entry]) {
  claim expenses
      .map(entry => entry.receipt(:direct_expense))
      .filter(each => not each.approved_with_change)
    == expenses
      .filter(each => not each.approved_with_change)
      .map(entry => entry.receipt(:direct_expense))

  if expenses.size > 0 { expenses_keep_marks(expenses[..expenses.size - 1]) }
}

// Nothing is due before the first order takes effect.
pub proof fn nothing_due_before_orders(case: Case, month: YearMonth) {
  require month < case.effective_date().year_month()
  require every order in case.old_orders { month < order.from.year_month() }
  claim case.old_support(month) == 0 and case.revised_support(month) == 0

  prove every day: Date {
    day.year_month() != month or cents_on(case.old_orders, case.children, day) == 0
  }
}

// Nothing is due once every child's support has ended.
pub proof fn nothing_due_after_last_child(case: Case, month: YearMonth) {
  require every child in case.children { child.support_ends.year_month() < month }
  claim case.revised_support(month) == 0

  prove every day: Date { day.year_month() != month or case.revised_cents_on(day) == 0 }
}
