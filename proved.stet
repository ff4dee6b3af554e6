// The rules of README.md that compare two cases, or two lists of children. Those about a single
// result are claims on `recalculate`, in src/recalculation.stet. The lemmas in src/proofs/ are only
// steps toward one or the other.
import time { Date, YearMonth }
import ./src/cases { Case }
import ./src/checks
import ./src/comparison
import ./src/orders { cents_on, Child, Order }
import ./src/recalculation { recalculate, Recalculation }

// Starting partway loses nothing. `partway` has the closing balance of one of the case's months, in
// the place of all that was received up to then.
pub proof fn partway_loses_nothing(
  case: Case,
  whole: Recalculation,
  at: Size,
  partway: Case,
  rest: Recalculation,
) {
  require recalculate(case) == whole, recalculate(partway) == rest, at < whole.months.size

  spec row = whole.months[at]

  require case.has_terms_of(partway)
  require partway.opening_balance is some(opening)
    and opening.month == row.month
    and opening.balance() == row.original.closing
  require partway.receipts() == case.receipts().filter(each => each.date.year_month() > row.month)

  claim rest.months == whole.months[at + 1..] and rest.schedule == whole.schedule

  comparison.months_are_counted(whole.months)
  prove row.month < case.through and at + 1 < whole.months.size
  prove not case.is_changed_on(row.month.last_day())
  prove row.month < whole.effective_date.year_month()
  prove partway.receipts() == comparison.dated_from(rest.months[0].month, case.receipts())
  comparison.rows_alike(whole.months, case, at + 1, rest.months, partway)
  recalculation.same_schedule(case, partway, whole.months[whole.months.size - 1].revised.closing)
}

// `certified_balances` never changes a month or the schedule.
pub proof fn checking_changes_nothing(
  case: Case,
  before: Recalculation,
  checked: Case,
  after: Recalculation,
) {
  require recalculate(case) == before, recalculate(checked) == after
  require case.has_terms_of(checked), case.opening_balance == checked.opening_balance
  require case.payments == checked.payments, case.direct_expenses == checked.direct_expenses
  require case.receipts() == checked.receipts()

  claim after.months == before.months and after.schedule == before.schedule

  comparison.same_start(case, before.months[0].month, checked, after.months[0].month)
  comparison.receipts_start_with(before.months, case.receipts())
  comparison.rows_alike(before.months, case, 0, after.months, checked)
  recalculation.same_schedule(case, checked, before.months[before.months.size - 1].revised.closing)
}

// A marked expense never changes a balance of the old account, or a check.
pub proof fn marked_expenses_leave_old_account(
  case: Case,
  after: Recalculation,
  plain: Case,
  before: Recalculation,
) {
  require recalculate(case) == after, recalculate(plain) == before
  require plain.is_unmarked_part_of(case)
  require case.receipts() returns _, plain.receipts() returns _  // `recalculate` has called both.

  claim after.months.map(row => (row.month, row.original))
    == before.months.map(row => (row.month, row.original))
  claim after.checks == before.checks

  cases.receipts_without_marked(case, plain)

  comparison.marks_keep_start(case, after.months[0].month, plain, before.months[0].month)
  comparison.originals_alike(after.months, case, before.months, plain)
  checks.checked_alike(
    case.certified_balances, after.checks, after.months, before.checks, before.months,
  )
}

// A child whom an order doesn't cover never changes what it charges, wherever they're listed.
pub proof fn ignores_child(order: Order, front: [Child], child: Child, back: [Child], day: Date) {
  require order.leaves_out(child)
  claim order.cents_for(front + [child] + back, day) == order.cents_for(front + back, day)
}

// Adding a child whom no old order covers changes no month's support in the old account, and none
// before the effective date in the new one. The new orders may be reworded to take the child in.
pub proof fn added_child_leaves_the_past(case: Case, larger: Case, at: Size, month: YearMonth) {
  require at < larger.children.size
  require case.children == larger.children[..at] + larger.children[at + 1..]
  require identical(case.old_orders, larger.old_orders)
  require case.rules.proration == larger.rules.proration
  require every order in case.old_orders { order.leaves_out(larger.children[at]) }

  claim larger.old_support(month) == case.old_support(month)
  claim if month < min(case.effective_date(), larger.effective_date()).year_month() {
    larger.revised_support(month) == case.revised_support(month)
  }

  prove every day: Date {
    cents_on(larger.old_orders, larger.children, day)
      == cents_on(case.old_orders, case.children, day)
  }

  // Before the effective date, each case's new account charges what its old one does.
  cases.earlier_support_stands(case, month)
  cases.earlier_support_stands(larger, month)
}
