import ./samples { changed_to, date, entry, flat_order, month }

fn effective_under(backdating: Backdating) -> Date {
  var case = changed_to(600)
  case.filed = date("2026-05-31")
  case.rules.backdating = backdating
  case.effective_date()
}

test "a change reaches back only as far as the local rules allow" {
  expect effective_under(:months_before_filing(0)) == date("2026-05-31")
  expect effective_under(:months_before_filing(1)) == date("2026-04-30")
  expect effective_under(:months_before_filing(3)) == date("2026-03-01")
  expect effective_under(:months_before_filing(Int.max_value())) == date("2026-03-01")
  expect effective_under(:unlimited) == date("2026-03-01")
}

test "a limit that lands in February stops at its last day" {
  var case = changed_to(600)
  case.new_orders = [flat_order("2020-01-01", 600)]
  case.filed = date("2026-03-30")
  case.rules.backdating = :months_before_filing(1)
  expect case.effective_date() == date("2026-02-28")

  case.rules.backdating = :months_before_filing(25)
  expect case.effective_date() == date("2024-02-29")
}

test "the new orders replace the old ones from the effective date on" {
  var case = changed_to(600)
  case.filed = date("2026-04-10")
  case.old_orders.extend([flat_order("2026-03-15", 510), flat_order("2026-05-01", 520)])
  case.new_orders.extend([flat_order("2026-08-01", 800), flat_order("2026-04-01", 700)])
  expect case.revised_orders() == [
    flat_order("2026-01-01", 500),
    flat_order("2026-03-15", 510),
    flat_order("2026-04-10", 700),
    flat_order("2026-08-01", 800),
  ]
}

fn validate_after(change: fn(edit Case)) {
  var case = changed_to(600)
  change(edit case)
  case.validate()
}

test "facts that are ambiguous or contradictory are refused" {
  expect validate_after(case => case.children.clear()) fails :no_children
  expect validate_after(case => case.children.push(case.children[0])) fails :repeated_child("Ana")
  expect validate_after(
    case => case.children[0].support_starts = date("2028-01-01")
  ) fails :support_ends_before_start("Ana")
  expect validate_after(case => case.new_orders[0].monthly =
    :per_child(Map.of_pairs([("An", 1)]))) fails :unknown_child("An")
  expect validate_after(
    case => case.old_orders.push(flat_order("2026-01-01", 1))
  ) fails :orders_on_same_date(_)
  expect validate_after(
    case => case.direct_expenses.push(entry("p1", "2026-02-01", 1))
  ) fails :repeated_id("p1")
  expect validate_after(
    case => case.payments.push(entry("late", "2026-07-01", 1))
  ) fails :after_statement("late")
  expect validate_after(
    case => case.rules.no_extra_interest_through = month("2026-07")
  ) fails :waiver_after_statement
}

test "a payment on the statement's last day is accepted" {
  validate_after(case => case.payments.push(entry("last", "2026-06-30", 1)))
}
