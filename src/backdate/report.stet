// Lays a recalculation out for the parents to read.
must only panic explicitly

import backdate {
  Balance, CatchUpSchedule, Check, Money, Recalculation, RecoverySchedule, Row, Split, Statement,
  Warning,
}
import printf
import unicode { Align }

fn figure(amount: Money) -> Text { amount.text().with_commas() }

// The first `labels` columns are aligned left, and the figures after them are aligned right.
fn format_table(labels: Size, take headings: List<Text>, take rows: List<List<Text>>) -> Text {
  alignments: List<Align> =
    List.filled_by(headings.size, at => if at < labels { :left } else { :right })
  rows.insert(0, headings)
  unicode.format_table(rows, alignments)
}

fn describe(balance: Balance) -> Text {
  if balance.credit > 0 { return "a credit of {figure(balance.credit)}" }
  if balance.net() == 0 { return "nothing owed" }
  parts = "{figure(balance.arrears)} arrears, {figure(balance.interest)} interest"
  "{figure(balance.net())} owed ({parts})"
}

fn describe_check(check: Check) -> Text {
  if check.agrees() { return "  {check.month}: agrees\n" }

  gap = check.gap()
  verdict: Text = if gap == 0 {
    "same total, divided differently"
  } else {
    "differs by {figure(gap)}"
  }

  var text = "  {check.month}: {verdict}\n"
  text.add("    Certified: {describe(check.certified)}\n")
  text.add("    Calculated: {describe(check.calculated)}\n")
  text
}

// Says what happened, and then what to check or enter instead.
fn warning_lines(warning: Warning) -> List<Text> {
  match warning {
    :child_left_out(facts) => [
      "The new order of {facts.from} leaves out {facts.child}, so it charges no support for that child.",
      "If the ruling didn't end that support, enter the order for all the children, with this one's amount.",
      "If it did, a `per_child` order can say so by naming the child with 0.",
    ]
    :ends_before_change(facts) => [
      "Support for {facts.child} ends on {facts.support_ends} in both accounts, which is before the change takes effect.",
      "If the ruling set that date, it gets past the limit on backdating. Put the original end date",
      "in `support_ends`, and enter the ruling as a new order with nothing for this child.",
      "If support was always to end then, there's nothing to change.",
    ]
    :old_order_replaced(facts) => [
      "The old order of {facts.from} is later than the first new order, but the new orders replace it.",
      "If the ruling left it standing, list it in `new_orders` too.",
    ]
    :below_minimum(facts) => {
      total = facts.shortfall.map(amount => figure(amount)) else "too large to show"
      [
        "Credit was used in place of payment, and left support short of the protected minimum.",
        "The first such month is {facts.first}, and the last is {facts.last}. The total shortfall is {total}.",
        "The balance counts that as paid. Check that every payment is listed, and whether the ruling",
        "lets credit cover it. If it doesn't, the shortfall is still to be paid.",
      ]
    }
  }
}

// A child's name may hold anything, so it's kept from adding lines of its own.
fn describe_warning(warning: Warning) -> Text {
  lines = warning_lines(warning).map(line => printf.replace_control_chars(line))
  "  {lines.join("\n    ")}\n"
}

fn summary(result: Recalculation) -> Text {
  var text = "The change takes effect on {result.effective_date}.\n"
  if result.effective_date != result.requested_date {
    text.add(
      "The order says {result.requested_date}, but the local rules don't reach that far back.\n"
    )
  }

  if result.opening_balance is some(opening) {
    text.add("Opening balance at the end of {opening.month}: {describe(opening.balance())}\n")
  }

  if result.months.last() is some(last) {
    text.add("\nAt the end of {last.month}\n")
    text.add("  Old order: {describe(last.original.closing)}\n")
    text.add("  New order: {describe(last.revised.closing)}\n")
  }

  if not result.warnings.is_empty() {
    text.add("\nWarnings\n")
    for warning in result.warnings { text.add(describe_warning(warning)) }
  }

  if not result.checks.is_empty() {
    text.add("\nThe old account against the certified balances\n")
    for check in result.checks { text.add(describe_check(check)) }
  }

  text
}

fn received(statement: Statement) -> Money {
  var total: Money = 0
  for each in statement.applications {
    total = total.checked_add(each.receipt.amount)
      else panic("receipts are at most a month's debts and credit")
  }

  total
}

fn months_table(months: [Row]) -> Text {
  headings: List<Text> = [
    "Month", "Received", "Old due", "New due", "Old interest", "New interest", "Old balance",
    "New balance", "Difference",
  ]
  rows: List<List<Text>> = months.map(row => [
    "{row.month}",
    figure(received(row.revised)),
    figure(row.original.support),
    figure(row.revised.support),
    figure(row.original.interest_charged),
    figure(row.revised.interest_charged),
    figure(row.original.closing.net()),
    figure(row.revised.closing.net()),
    figure(row.difference()),
  ])

  "Month by month (a negative balance is a credit)\n{format_table(1, headings, rows)}"
}

fn split_cells(split: Split) -> List<Text> {
  [split.paid.current, split.paid.arrears, split.paid.interest, split.surplus].map(
    part => figure(part)
  )
}

// A receipt gets a second line if the old order applied it differently.
fn receipts_table(months: [Row]) -> Text {
  var rows = List<List<Text>>()
  for row in months {
    var old_at = 0  // The old account has the same receipts in the same order, bar the marked ones.
    for each in row.revised.applications {
      receipt = each.receipt
      kind = match receipt.source {
        :payment => "payment"
        :direct_expense if receipt.approved_with_change => "expense (new order)"
        :direct_expense => "expense"
      }

      label: List<Text> = ["{receipt.date}", kind, receipt.id, figure(receipt.amount)]
      rows.push(label + split_cells(each.split))
      if receipt.approved_with_change { continue }

      earlier = row.original.applications.get(old_at) else panic("both have each unmarked receipt")
      old_at += 1
      if earlier.split != each.split {
        old_label: List<Text> = ["", "", "", "was"]
        rows.push(old_label + split_cells(earlier.split))
      }
    }
  }

  if rows.is_empty() { return "Nothing was received.\n" }
  headings: List<Text> = [
    "Date", "Kind", "Id", "Amount", "Current", "Arrears", "Interest", "Credit",
  ]
  "How each payment is applied\n{format_table(3, headings, rows)}"
}

fn catch_up_table(plan: CatchUpSchedule) -> Text {
  headings: List<Text> = ["Month", "Support", "Extra", "To pay", "Interest", "Still owed"]
  rows: List<List<Text>> = plan.installments.map(each => [
    "{each.month}",
    figure(each.support),
    figure(each.extra),
    figure(each.to_pay),
    figure(each.interest_charged),
    figure(each.closing.net()),
  ])

  var text = "Catching up\n{format_table(1, headings, rows)}"
  if plan.remaining.net() > 0 {
    text.add("This doesn't clear the debt. It leaves {describe(plan.remaining)}.\n")
  }

  text
}

fn recovery_table(plan: RecoverySchedule) -> Text {
  headings: List<Text> = ["Month", "Support", "Deducted", "To pay", "Credit left"]
  rows: List<List<Text>> = plan.deductions.map(each => [
    "{each.month}",
    figure(each.support),
    figure(each.deducted),
    figure(each.to_pay),
    figure(each.credit_left),
  ])

  var text = "Using the credit (any other month is paid in full)\n"
  if not rows.is_empty() { text.add(format_table(1, headings, rows)) }
  if plan.unrecovered > 0 {
    text.add("{figure(plan.unrecovered)} can't be recovered from future support.\n")
  }

  text
}

pub fn render(result: Recalculation) -> Text {
  schedule = match result.schedule {
    :settled => "There's nothing to catch up on or to recover.\n"
    :catch_up(plan) => catch_up_table(plan)
    :recovery(plan) => recovery_table(plan)
  }

  "{summary(result)}\n{months_table(result.months)}\n{receipts_table(result.months)}\n{schedule}"
}
