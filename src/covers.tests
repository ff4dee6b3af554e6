// Tests whom an order covers, from a whole case to its result.
import json
import ./cases { Case }
import ./ledger { Balance }
import ./money { Amount }
import ./recalculation { recalculate }

const new_child_json: Str = embed "../examples/new_child.json"

// An old order of 500 for Ana was paid in full until her support ended in March. A new order adds
// her brother Ben, who was born in February, and takes effect in July.
fn new_child() -> Case { json.decode<Case>(new_child_json) }

// What's due from January to August, and the balance at the end.
data Account { due: List<Amount>, closing: Balance }

fn old_account(case: Case) -> Account {
  statements = recalculate(case).months.map(row => row.original)
  Account { due: statements.map(each => each.support), closing: statements[7].closing }
}

fn new_account(case: Case) -> Account {
  statements = recalculate(case).months.map(row => row.revised)
  Account { due: statements.map(each => each.support), closing: statements[7].closing }
}

test "an undivided order stops with the last child that it covers" {
  expect new_account(new_child()) == Account {
    due: [500, 500, 500, 0, 0, 0, 400, 400],
    closing: Balance { arrears: 800, interest: 2 },
  }

  expect old_account(new_child())
    == Account { due: [500, 500, 500, 0, 0, 0, 0, 0], closing: Balance {} }
}

test "an order by count needs no amount for a child that it doesn't cover" {
  var case = new_child()
  case.old_orders[0].monthly = :by_count([500])
  expect recalculate(case) == recalculate(new_child())
}
