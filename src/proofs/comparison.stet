// Lemmas about the rows that the rules allow.
part of comparison

// A month's row can be found by counting from the first.
pub proof fn months_are_counted(rows: [Row]) {
  require is_dated(rows)
  claim every at, row in rows { rows[0].month.months_until(row.month) == at }

  if rows.size > 1 { months_are_counted(rows[..rows.size - 1]) }
}

spec fn goes_first(supplied: [Receipt], a: Receipt, b: Receipt) -> Bool {
  a.date < b.date or (a.date == b.date and appears_before(supplied, a, b))
}

spec fn is_ordered(received: [Receipt], supplied: [Receipt]) -> Bool {
  every later in 0..received.size {
    every earlier in 0..later { goes_first(supplied, received[earlier], received[later]) }
  }
}

// These are just the receipts that are dated in this month, in the order that they're applied.
spec fn are_receipts_of(received: [Receipt], month: YearMonth, supplied: [Receipt]) -> Bool {
  (every each in received { each.date.year_month() == month and supplied.has(each) })
    and (every each in supplied { each.date.year_month() != month or received.has(each) })
    and is_ordered(received, supplied)
}

proof fn sorting_orders(applied: [Receipt], supplied: [Receipt]) {
  require keeps_ties(applied, supplied, (a, b) => a.date < b.date)
  require every at in 1..applied.size { applied[at - 1].date <= applied[at].date }
  claim is_ordered(applied, supplied)

  prove every later in 0..applied.size {
    every earlier in 0..later { goes_first(supplied, applied[earlier], applied[later]) }
  } by {
    dates_rise(applied, earlier, later)
  }
}

proof fn dates_rise(applied: [Receipt], earlier: Int, later: Int) {
  require every at in 1..applied.size { applied[at - 1].date <= applied[at].date }
  require 0 <= earlier <= later < applied.size
  claim applied[earlier].date <= applied[later].date

  if earlier < later { dates_rise(applied, earlier, later - 1) }
}

proof fn row_has_its_receipts(rows: [Row], supplied: [Receipt], at: Int) {
  require is_dated(rows), is_in_sequence(rows, supplied), 0 <= at < rows.size
  claim are_receipts_of(rows[at].revised.receipts(), rows[at].month, supplied)

  applied = rows.flat_map(row => row.revised.receipts())
  front = rows[..at].flat_map(row => row.revised.receipts())
  back = rows[at + 1..].flat_map(row => row.revised.receipts())
  received = rows[at].revised.receipts()
  months_are_counted(rows)
  prove applied == front + received + back
  sorting_orders(applied, supplied)
  prove every each in front { each.date.year_month() != rows[at].month }
  prove every each in back { each.date.year_month() != rows[at].month }
}

spec fn has_no_repeats(supplied: [Receipt]) -> Bool {
  every at, each in supplied {
    every earlier in 0..at { supplied[earlier].id != each.id }
  }
}

proof fn filter_keeps_order(supplied: [Receipt], from: YearMonth, a: Receipt, b: Receipt) {
  claim if appears_before(dated_from(from, supplied), a, b) { appears_before(supplied, a, b) }
}

// Leaving out the receipts of earlier months doesn't disturb those of this one.
proof fn received_alike(
  a: [Receipt],
  b: [Receipt],
  month: YearMonth,
  from: YearMonth,
  supplied: [Receipt],
) {
  require has_no_repeats(supplied), from <= month
  require are_receipts_of(a, month, supplied), are_receipts_of(b, month, dated_from(from, supplied))
  claim a == b

  prove every later in 0..b.size {
    every earlier in 0..later { goes_first(supplied, b[earlier], b[later]) }
  } by {
    filter_keeps_order(supplied, from, b[earlier], b[later])
  }

  // The same receipts have only one strict order.
  same_members_sorted(a, b, (x, y) => goes_first(supplied, x, y))
}

pub spec fn dated_from(month: YearMonth, receipts: [Receipt]) -> [Receipt] {
  receipts.filter(receipt => receipt.date.year_month() >= month)
}

spec fn Row.follows_rules(self, case: Case) -> Bool {
  @is_sound(case.rules.priority) and @charges_support(case) and @charges_interest(case.rules)
}

spec fn Row.opens_like(self, other: Row) -> Bool {
  @month == other.month
    and @original.opening == other.original.opening
    and @revised.opening == other.revised.opening
}

proof fn row_alike(a: Row, b: Row, case: Case, other: Case) {
  require case.has_terms_of(other), a.follows_rules(case), b.follows_rules(other)
  require a.opens_like(b), a.revised.receipts() == b.revised.receipts()
  claim a == b

  cases.same_support(case, other, a.month)
  rules = case.rules
  ledger.is_determined(a.original, b.original, rules.priority, rules.yearly_interest_percent)
  ledger.is_determined(a.revised, b.revised, rules.priority, rules.yearly_interest_percent)
}

// What `compare` claims of its rows, apart from where they start.
pub spec fn are_rows_of(rows: [Row], case: Case) -> Bool {
  rows.size > 0
    and rows[rows.size - 1].month == case.through
    and (every row in rows { row.follows_rules(case) })
    and is_chained(rows, case)
    and is_dated(rows)
    and is_in_sequence(rows, case.receipts())
    and has_no_repeats(case.receipts())
}

// Once two cases with the same terms open a month alike, and have the same receipts from then on,
// all their later rows are the same.
pub proof fn rows_alike(rows: [Row], case: Case, skipped: Int, others: [Row], other: Case) {
  require are_rows_of(rows, case), are_rows_of(others, other), case.has_terms_of(other)
  require 0 <= skipped < rows.size, rows[skipped].opens_like(others[0])
  require other.receipts() == dated_from(others[0].month, case.receipts())
  claim others == rows[skipped..]

  months_are_counted(rows)
  months_are_counted(others)
  prove every at in 0..others.size { others[at] == rows[skipped + at] } by {
    rows_alike_at(rows, case, skipped, others, other, at)
  }
}

proof fn rows_alike_at(rows: [Row], case: Case, skipped: Int, others: [Row], other: Case, at: Int) {
  require are_rows_of(rows, case), are_rows_of(others, other), case.has_terms_of(other)
  require 0 <= skipped, skipped + others.size == rows.size, rows[skipped].opens_like(others[0])
  require other.receipts() == dated_from(others[0].month, case.receipts())
  require 0 <= at < others.size
  claim others[at] == rows[skipped + at]

  if at > 0 { rows_alike_at(rows, case, skipped, others, other, at - 1) }
  a = rows[skipped + at]
  b = others[at]
  months_are_counted(others)

  // Each row has just its month's receipts, so the two have the same ones.
  row_has_its_receipts(rows, case.receipts(), skipped + at)
  row_has_its_receipts(others, other.receipts(), at)
  received_alike(
    a.revised.receipts(),
    b.revised.receipts(),
    a.month,
    others[0].month,
    case.receipts(),
  )
  row_alike(a, b, case, other)
}

// A case has only one first month, which its later certified balances have no part in.
pub proof fn same_start(case: Case, first: YearMonth, other: Case, other_first: YearMonth) {
  require case.has_terms_of(other), case.opening_balance == other.opening_balance
  require case.payments == other.payments, case.direct_expenses == other.direct_expenses
  require is_start(first, case), is_start(other_first, other)
  claim first == other_first
}

// No receipt is dated before the first row.
pub proof fn receipts_start_with(rows: [Row], supplied: [Receipt]) {
  require rows.size > 0, is_dated(rows), is_in_sequence(rows, supplied)
  claim dated_from(rows[0].month, supplied) == supplied

  months_are_counted(rows)
  applied = rows.flat_map(row => row.revised.receipts())
  prove is_permutation(applied, supplied)
}

// A statement starts early enough for every receipt.
proof fn starts_in_time(case: Case, first: YearMonth, receipt: Receipt) {
  require case.is_consistent(), is_start(first, case), case.receipts().has(receipt)
  claim first <= receipt.date.year_month()

  prove has_begun(case, receipt.date.year_month())
}

// Nothing is marked before the effective date's month.
proof fn marks_come_late(case: Case, receipt: Receipt) {
  require case.is_consistent(), case.receipts().has(receipt), receipt.approved_with_change
  claim case.effective_date().year_month() <= receipt.date.year_month()
}

// A marked expense comes too late to be what starts a statement.
pub proof fn marks_keep_start(case: Case, first: YearMonth, plain: Case, plain_first: YearMonth) {
  require case.is_consistent(), plain.is_unmarked_part_of(case)
  require is_start(first, case), is_start(plain_first, plain)
  claim first == plain_first

  // Each case has begun by the other's first month, so neither starts later.
  prove has_begun(case, first) == has_begun(plain, first)
  prove has_begun(case, plain_first) == has_begun(plain, plain_first)
}

proof fn unmarked_keeps_order(supplied: [Receipt], a: Receipt, b: Receipt) {
  claim if appears_before(unmarked(supplied), a, b) { appears_before(supplied, a, b) }
}

// Leaving out the marked expenses doesn't disturb a month's other receipts.
proof fn unmarked_alike(a: [Receipt], b: [Receipt], month: YearMonth, supplied: [Receipt]) {
  require has_no_repeats(supplied)
  require are_receipts_of(a, month, supplied), are_receipts_of(b, month, unmarked(supplied))
  claim unmarked(a) == b and unmarked(b) == b

  prove every later in 0..b.size {
    every earlier in 0..later { goes_first(supplied, b[earlier], b[later]) }
  } by {
    unmarked_keeps_order(supplied, b[earlier], b[later])
  }

  prove unmarked(a).strictly_sorted((x, y) => goes_first(supplied, x, y))
  prove every each in unmarked(a) { b.has(each) }

  same_members_sorted(unmarked(a), b, (x, y) => goes_first(supplied, x, y))
}

pub spec fn have_same_old_account(rows: [Row], others: [Row]) -> Bool {
  rows.size == others.size and every at, row in rows {
    row.month == others[at].month and row.original == others[at].original
  }
}

// Two cases that start alike, and differ only in the marked expenses, have the same old account.
pub proof fn originals_alike(rows: [Row], case: Case, others: [Row], plain: Case) {
  require are_rows_of(rows, case), are_rows_of(others, plain), case.has_terms_of(plain)
  require rows[0].opens_like(others[0]), plain.receipts() == unmarked(case.receipts())
  claim have_same_old_account(rows, others)

  months_are_counted(rows)
  months_are_counted(others)
  prove every at, row in rows {
    row.month == others[at].month and row.original == others[at].original
  } by {
    originals_alike_at(rows, case, others, plain, at)
  }
}

proof fn originals_alike_at(rows: [Row], case: Case, others: [Row], plain: Case, at: Int) {
  require are_rows_of(rows, case), are_rows_of(others, plain), case.has_terms_of(plain)
  require rows[0].opens_like(others[0]), plain.receipts() == unmarked(case.receipts())
  require 0 <= at < rows.size, rows.size == others.size
  claim rows[at].month == others[at].month and rows[at].original == others[at].original

  if at > 0 { originals_alike_at(rows, case, others, plain, at - 1) }
  a = rows[at]
  b = others[at]
  prove a.month == b.month and a.original.opening == b.original.opening

  // Each row has just its month's receipts, so the two have the same unmarked ones.
  row_has_its_receipts(rows, case.receipts(), at)
  row_has_its_receipts(others, plain.receipts(), at)
  unmarked_alike(a.revised.receipts(), b.revised.receipts(), a.month, case.receipts())
  rules = case.rules
  ledger.is_determined(a.original, b.original, rules.priority, rules.yearly_interest_percent)
}
