// The proofs end at the result, so these tests read its figures back from what's printed.
import backdate { CertifiedBalance, recalculate }
import ../samples {
  certified, changed_to, date, ended_by_ruling, entry, flat_order, month, opened_in_debt, overpaid,
  with_ben, with_marked_fees,
}
import ../sketches { Sketch }

// The words of each line that starts with this label, without the label.
fn cells_after(label: Str, printed: Str) -> List<List<Text>> {
  printed.lines().filter_map(line => {
    rest = try line.strip_prefix("{label} ")
    rest.words().map(word => word.replace(",", ""))
  })
}

fn plain(amounts: [Money]) -> List<Text> { amounts.map(amount => "{amount}") }

test "each month's figures are printed once, in their columns" (sketch: Sketch) {
  result = recalculate(sketch.to_case())
  printed = render(result)
  for Row { month, original, revised } in result.months {
    paid = Money.units(revised.applications.sum(each => each.receipt.amount.units))
    before = original.closing.net()
    after = revised.closing.net()
    figures = plain([
      paid,
      original.support,
      revised.support,
      original.interest_charged,
      revised.interest_charged,
      before,
      after,
      after - before,
    ])
    expect cells_after("{month}", printed) == [figures]
  }

  match result.schedule {
    :settled => expect printed.ends_with("There's nothing to catch up on or to recover.\n")
    :catch_up(plan) => for each in plan.installments {
      expect cells_after("{each.month}", printed) == [
        plain([each.support, each.extra, each.to_pay, each.interest_charged, each.closing.net()]),
      ]
    }
    :recovery(plan) => for each in plan.deductions {
      expect cells_after("{each.month}", printed)
        == [plain([each.support, each.deducted, each.to_pay, each.credit_left])]
    }
  }
}

test "each payment and expense is printed once, with where it went" (sketch: Sketch) {
  result = recalculate(sketch.to_case())
  printed = render(result)
  for each in result.months.flat_map(row => row.revised.applications) {
    receipt = each.receipt
    paid = each.split.paid
    var label: List<Text> = [if receipt.source == :payment { "payment" } else { "expense" }]
    if receipt.approved_with_change { label.extend(["(new", "order)"]) }
    label.push(receipt.id)
    figures = plain([receipt.amount, paid.current, paid.arrears, paid.interest, each.split.surplus])
    expect cells_after("{receipt.date}", printed).filter(cells => cells.has(receipt.id))
      == [label + figures]
  }
}

test "a `was` line follows just the receipts that the old account applied differently" (
  sketch: Sketch,
) {
  result = recalculate(sketch.to_case())
  lines = render(result).lines().map(line => line.words().map(word => word.replace(",", "")))
  before = result.months.flat_map(row => row.original.applications)
  for each in result.months.flat_map(row => row.revised.applications) {
    at = lines.find_where(cells => cells.has(each.receipt.id)) else panic("it's printed")
    next = lines[at + 1]
    split = before.first_where(other => other.receipt.id == each.receipt.id)?.split else each.split
    if split == each.split {
      expect not next.has("was")
    } else {
      expect next[0] == "was"
      expect next[1..]
        == plain([split.paid.current, split.paid.arrears, split.paid.interest, split.surplus])
    }
  }
}

test "a report says when nothing was received" {
  var case = changed_to(500)
  case.payments = []
  expect render(recalculate(case)).contains("\nNothing was received.\n")
}

test "an id can't add a line of its own to the report" {
  var case = changed_to(500)
  case.payments[0].id = "p1\n2026-01-06  payment"
  expect cells_after("2026-01-06", render(recalculate(case))).is_empty()
}

test "the opening balance is printed under the effective date, even if nothing was owed" {
  var case = opened_in_debt()
  label = "Opening balance at the end of 2025-12:"
  expect render(recalculate(case)).lines()[1]
    == "{label} 1,250.00 owed (1,000.00 arrears, 250.00 interest)"

  case.opening_balance = CertifiedBalance { month: month("2025-12") }
  expect render(recalculate(case)).lines()[1] == "{label} nothing owed"

  // The line that explains a moved date stays with that date.
  case.opening_balance = CertifiedBalance { month: month("2025-12"), credit: 500 }
  case.new_orders[0].from = date("2025-10-01")
  expect render(recalculate(case)).lines()[2] == "{label} a credit of 500.00"
}

test "a check's gap counts a credit as negative" {
  var case = opened_in_debt()
  case.opening_balance = none
  case.old_orders[0].from = date("2026-01-01")
  case.certified_balances = [
    certified("2025-12", Balance { arrears: 1000, interest: 250 }),
    certified("2026-02", Balance { credit: 200 }),
    certified("2026-03", Balance { credit: 350 }),
  ]
  expected = """
    The old account against the certified balances
      2025-12: differs by 1,250.00
        Certified: 1,250.00 owed (1,000.00 arrears, 250.00 interest)
        Calculated: nothing owed
      2026-02: agrees
      2026-03: differs by -150.00
        Certified: a credit of 350.00
        Calculated: a credit of 200.00
    """
  expect render(recalculate(case)).contains("\n\n{expected}\n\n")
}

test "a marked expense has no `was` line, and doesn't disturb those of later receipts" {
  var case = with_marked_fees()
  case.direct_expenses[0].date = date("2026-03-02")
  case.direct_expenses.push(entry("coat", "2026-03-20", 100))
  expected = """
    2026-03-02  expense (new order)  fees  300.00   300.00     0.00      0.00    0.00
    2026-03-05  payment              p3    600.00   100.00   500.00      0.00    0.00
                                              was   600.00     0.00      0.00    0.00
    2026-03-20  expense              coat  100.00     0.00   100.00      0.00    0.00
    2026-04-05  payment              p4    600.00   400.00   200.00      0.00    0.00
    """
  expect render(recalculate(case)).contains(expected)
}

test "the report warns of a child whom a new order leaves out" {
  expected = """
      New order: a credit of 1,600.00

    Warnings
      The new order of 2026-03-01 leaves out Ben, so it charges no support for that child.
        If the ruling didn't end that support, enter the order for all the children, with this one's amount.
        If it did, a `per_child` order can say so by naming the child with 0.

    Month by month
    """
  expect render(recalculate(with_ben([("Ana", 200)]))).contains(expected)
}

test "a child's name can't add a line of its own to a warning" {
  var case = with_ben([("Ana", 200)])
  case.old_orders = []
  case.children[1].name = "Ben\n2026-01-06  payment"
  printed = render(recalculate(case))
  expect printed.contains("leaves out Ben\u{fffd}2026-01-06")
  expect cells_after("2026-01-06", printed).is_empty()
}

test "the warnings come before the checks, and have no heading if there are none" (sketch: Sketch) {
  var case = sketch.to_case()
  case.certified_balances = [CertifiedBalance { month: case.through }]
  result = recalculate(case)
  lines = render(result).lines()
  at = lines.find_where(line => line.starts_with("  New order: ")) else panic("it's printed")
  expect lines.has("Warnings") == not result.warnings.is_empty()
  expect lines.has("Warnings") == (lines[at + 2] == "Warnings")
}

test "the report warns of an end date that gets past the limit on backdating" {
  expected = """
      New order: a credit of 3,000.00

    Warnings
      Support for Ana ends on 2026-01-31 in both accounts, which is before the change takes effect.
        If the ruling set that date, it gets past the limit on backdating. Put the original end date
        in `support_ends`, and enter the ruling as a new order with nothing for this child.
        If support was always to end then, there's nothing to change.

    Month by month
    """
  expect render(recalculate(ended_by_ruling("2026-01-31"))).contains(expected)
}

test "the report warns of a later old order that the new orders replace" {
  var case = overpaid()
  case.old_orders.push(flat_order("2026-05-01", 900))
  expected = """
      New order: a credit of 800.00

    Warnings
      The old order of 2026-05-01 is later than the first new order, but the new orders replace it.
        If the ruling left it standing, list it in `new_orders` too.

    Month by month
    """
  expect render(recalculate(case)).contains(expected)
}

test "the report warns of months that credit took below the minimum" {
  var case = overpaid()
  case.through = month("2026-08")
  expected = """
      New order: nothing owed

    Warnings
      Credit was used in place of payment, and left support short of the protected minimum.
        The first such month is 2026-07, and the last is 2026-08. The total shortfall is 300.00.
        The balance counts that as paid. Check that every payment is listed, and whether the ruling
        lets credit cover it. If it doesn't, the shortfall is still to be paid.

    Month by month
    """
  expect render(recalculate(case)).contains(expected)
}
