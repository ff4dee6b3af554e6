// Tests expenses that are marked as approved with the change, from a whole case to its result.
import ./recalculation { recalculate }
import ./samples { date, with_marked_fees }

test "a payment can't be marked" {
  var case = with_marked_fees()
  case.payments[2].approved_with_change = true
  expect recalculate(case) fails :marked_payment("p3")
}

test "a marked expense can't be in a month before the change, whatever date the order gives" {
  var case = with_marked_fees()
  case.direct_expenses[0].date = date("2026-02-28")
  expect recalculate(case) fails :marked_before_change("fees", date("2026-03-01"))

  // The local rules move the change to the filing date, which may be after the statement.
  case = with_marked_fees()
  case.filed = date(each("2026-04-01", "9999-12-31"))
  expect recalculate(case) fails :marked_before_change("fees", case.filed)
}

test "an opening balance isn't said to count a marked expense" {
  var case = with_marked_fees()
  case.direct_expenses[0].date = date("2025-12-31")
  expect recalculate(case) fails :marked_before_change("fees", date("2026-03-01"))
}
