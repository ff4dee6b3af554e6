import ./samples

test "each refusal says what's wrong" {
  problems: List<Problem> = [
    :no_children,
    :repeated_child("Ana"),
    :support_ends_before_start("Ana"),
    :unknown_child("An"),
    :orders_on_same_date(samples.date("2026-01-01")),
    :after_statement("late"),
    :waiver_after_statement,
  ]
  expect problems.map(problem => "{problem}") == [
    "the case has no children",
    "two children are named Ana",
    "support for Ana ends before it starts",
    "an order names An, who isn't one of the children",
    "two old orders, or two new orders, start on 2026-01-01",
    `"late" is dated after the statement's last month`,
    "no_extra_interest_through is after the statement's last month",
  ]
}
