// These tests run the real main on a simulated machine.
import server/scenarios { CommandResult, run_command }

const decrease: Str = embed "../../examples/decrease.json"
const decrease_report: Str = embed "../../examples/decrease.txt"
const increase: Str = embed "../../examples/increase.json"
const increase_report: Str = embed "../../examples/increase.txt"
const new_child: Str = embed "../../examples/new_child.json"
const opening_balance: Str = embed "../../examples/opening_balance.json"
const certified_balances: Str = embed "../../examples/certified_balances.json"
const certified_balances_report: Str = embed "../../examples/certified_balances.txt"
const approved_with_change: Str = embed "../../examples/approved_with_change.json"
const approved_with_change_report: Str = embed "../../examples/approved_with_change.txt"
const warnings: Str = embed "../../examples/warnings.json"
const warnings_report: Str = embed "../../examples/warnings.txt"

fn with_tool(scene: fn()) {
  scenarios.run(main, autostart: false, files: [("case.json", decrease)], scene)
}

test "a case is read from a file or from standard input" with scenarios {
  with_tool(() => {
    from_file = run_command("case.json --json")
    expect from_file.exit_code == 0
    expect run_command("--json", input: decrease) == from_file

    answer = json.parse(from_file.stdout)
    expect answer.at("effective_date").text() == "2026-07-01"
    expect answer.at("months").item(5).at("revised").at("closing").at("credit").float() == 745.25
  })
}

test "the examples print their reports" with scenarios {
  with_tool(() => {
    expect run_command("case.json") == CommandResult { stdout: decrease_report }
    expect run_command("", input: increase) == CommandResult { stdout: increase_report }
    expect run_command("", input: certified_balances)
      == CommandResult { stdout: certified_balances_report }
    expect run_command("", input: approved_with_change)
      == CommandResult { stdout: approved_with_change_report }
  })
}

test "a report says what its schedule leaves unsettled" with scenarios {
  with_tool(() => {
    no_room = decrease.replace(`"protected_minimum": 200`, `"protected_minimum": 400`)
    expect run_command("", input: no_room).stdout
      .ends_with("745.25 can't be recovered from future support.\n")

    too_slow = increase.replace(`"months": 6`, `"months": 1, "installment": 17.50`)
    expect run_command("", input: too_slow).stdout
      .ends_with("It leaves 1,262.50 owed (1,250.00 arrears, 12.50 interest).\n")
  })
}

test "a file that can't be read exits with 2" with scenarios {
  with_tool(() => {
    expect run_command("x")
      == CommandResult { exit_code: 2, stderr: "backdate: \"x\": no such file or folder\n" }
  })
}

fn expect_refusal(from: Str, to: Str, message: Str, case: Str = decrease) {
  expect run_command("", input: case.replace(from, to))
    == CommandResult { exit_code: 1, stderr: "backdate: {message}\n" }
}

test "a faulty case exits with 1, says why and prints no figures" with scenarios {
  with_tool(() => {
    expect_refusal("120.50", "-1", `"direct_expenses[0].amount": must be 0 to 1000000000000000`)
    expect_refusal(
      "120.50",
      "1.005",
      `"direct_expenses[0].amount": must have at most 2 digits after the point`,
    )
    expect_refusal(
      "payments",
      "paymnts",
      "line 9: paymnts isn't allowed here. Did you mean payments?",
    )
    expect_refusal(
      `"arrears"`,
      `"current"`,
      `"rules.priority": must list current, arrears and interest, once each`,
    )
    expect_refusal("jun", "may", "two payments or expenses have the id may")
    expect_refusal(
      "600, 900",
      "600",
      "by_count [600.00] has no amount for a child count of 2, which is needed on 2026-05-01",
    )
    expect_refusal("600, 900", "600, 1000000000000000", "a total is above 1,000,000,000,000,000.00")
  })
}

test "a faulty list of covered children exits with 1, and says why" with scenarios {
  with_tool(() => {
    expect_refusal(`["Ana"]`, "[]", "the old order of 2026-01-01 covers no children", new_child)
    expect_refusal(
      `["Ana"]`,
      `["Ana", "Ana"]`,
      "the old order of 2026-01-01 names Ana twice in covers",
      new_child,
    )
    expect_refusal(
      `["Ana"]`,
      `["Zed"]`,
      "an order names Zed, who isn't one of the children",
      new_child,
    )
    expect_refusal(
      `"undivided": 500`,
      `"per_child": {"Ana": 500}`,
      "the old order of 2026-01-01 is per_child, so it can't have covers",
      new_child,
    )
  })
}

test "an order that may not cover a later child exits with 1, and says what to give"
    with scenarios {
  with_tool(() => {
    advice = "so give `covers` to say whom that order is for"
    expect_refusal(
      `, "covers": ["Ana"]`,
      "",
      "support for Ben starts after the old order of 2026-01-01, {advice}",
      new_child,
    )
    expect_refusal(
      `"from": "2026-02-01"`,
      `"from": "2026-01-31"`,
      "support for Ben starts after the new order of 2026-01-31, {advice}",
      new_child,
    )
  })
}

test "a case that doesn't fit its opening balance exits with 1, and says why" with scenarios {
  with_tool(() => {
    expect_refusal(
      "2026-01-05",
      "2025-12-31",
      `"p1" is dated in or before the opening balance's month, so it would count twice`,
      opening_balance,
    )
    expect_refusal(
      `"filed": "2026-03-01"`,
      `"filed": "2025-12-31"`,
      "the change takes effect on 2025-12-31, so an earlier balance is needed than that of 2025-12",
      opening_balance.replace(`"from": "2026-03-01"`, `"from": "2025-10-01"`),
    )
    expect_refusal(
      "2025-12",
      "2026-04",
      "the opening balance is for 2026-04, which isn't before the statement's last month",
      opening_balance,
    )
  })
}

test "the JSON lists each check, and has an empty list if there are none" with scenarios {
  with_tool(() => {
    expect run_command("--json", input: opening_balance).stdout.contains(`"checks":[]`)

    answer = json.parse(run_command("--json", input: certified_balances).stdout)
    february = answer.at("checks").item(1)
    expect february.at("month").text() == "2026-02"
    expect february.at("certified").json() == `{"arrears":1000.00,"interest":68.00,"credit":0.00}`
    expect february.at("calculated").json() == `{"arrears":800.00,"interest":268.00,"credit":0.00}`
  })
}

fn expect_certified_refusal(balances: Str, message: Str) {
  field = `"certified_balances": [` + balances + `], "through"`
  expect_refusal(`"through"`, field, message, opening_balance)
}

test "a faulty certified balance exits with 1, and says which" with scenarios {
  with_tool(() => {
    expect_certified_refusal(
      `{"month": "2026-05"}`,
      "the certified balance for 2026-05 is after the statement's last month",
    )
    expect_certified_refusal(
      `{"month": "2025-12"}`,
      "the certified balance for 2025-12 is in or before the opening balance's month",
    )
    expect_certified_refusal(
      `{"month": "2026-02"}, {"month": "2026-02"}`,
      "two certified balances are for 2026-02",
    )
    expect_certified_refusal(
      `{"month": "2026-02", "interest": 5, "credit": 5}`,
      `"certified_balances[0]": can't have both a credit and a debt`,
    )
  })
}

test "an opening balance with a debt may have a credit of 0, but no more" with scenarios {
  with_tool(() => {
    expect_refusal(
      "250",
      `250, "credit": 0.01`,
      `"opening_balance": can't have both a credit and a debt`,
      opening_balance,
    )

    zero_credit = run_command("--json", input: opening_balance.replace("250", `250, "credit": 0`))
    expect zero_credit.exit_code == 0
    expect zero_credit == run_command("--json", input: opening_balance)
  })
}

test "a faulty mark or marked expense exits with 1, and says why" with scenarios {
  with_tool(() => {
    expect_refusal(
      `"id": "p3"`,
      `"id": "p3", "approved_with_change": true`,
      `"p3" is a payment, so it can't be approved_with_change`,
      approved_with_change,
    )
    expect_refusal(
      "2026-03-20",
      "2026-05-01",
      `"fees" is dated after the statement's last month`,
      approved_with_change,
    )
    expect_refusal("fees", "p3", "two payments or expenses have the id p3", approved_with_change)
    expect_refusal(
      "true",
      `"yes"`,
      `"direct_expenses[0].approved_with_change": must be true or false`,
      approved_with_change,
    )
    expect_refusal(
      "2026-03-20",
      "2026-02-28",
      `"fees" is approved_with_change, but its month is before the change takes effect on 2026-03-01`,
      approved_with_change,
    )
  })
}

test "a payment may say that it isn't marked" with scenarios {
  with_tool(() => {
    unmarked = decrease.replace(`"id": "may"`, `"id": "may", "approved_with_change": false`)
    expect run_command("", input: unmarked) == CommandResult { stdout: decrease_report }
  })
}

test "an expense whose mark is false or left out is reported as any other" with scenarios {
  with_tool(() => {
    left_out = approved_with_change.replace(`, "approved_with_change": true`, "")
    report = run_command("", input: left_out)
    expect report.stdout.contains("2026-04: differs by 306.00\n")
    expect report.stdout.contains("2026-03-20  expense  fees  300.00")
    expect run_command("", input: approved_with_change.replace("true", "false")) == report
  })
}

test "the JSON has a marked expense in the new account alone, and says that it's marked"
    with scenarios {
  with_tool(() => {
    answer = json.parse(run_command("--json", input: approved_with_change).stdout)
    march = answer.at("months").item(2)
    expect not march.at("original").json().contains("fees")
    expect march.at("revised").at("applications").item(1).at("receipt").json()
      == `{"id":"fees","source":"direct_expense","date":"2026-03-20","amount":300.00,`
        + `"approved_with_change":true}`
  })
}

test "a case with every warning exits with 0, and gives them in order" with scenarios {
  with_tool(() => {
    expect run_command("", input: warnings) == CommandResult { stdout: warnings_report }

    answer = run_command("--json", input: warnings)
    expect answer.exit_code == 0
    expect json.parse(answer.stdout).at("warnings").json()
      == `[{"kind":"child_left_out","from":"2026-02-01","child":"Ben"},`
        + `{"kind":"ends_before_change","child":"Ana","support_ends":"2026-01-31"},`
        + `{"kind":"old_order_replaced","from":"2026-06-01"},`
        + `{"kind":"below_minimum","first":"2026-07","last":"2026-07","shortfall":150.00}]`
    expect run_command("case.json --json").stdout.contains(`"warnings":[]`)
  })
}
