// Tests whom an order covers, from a whole case to its result.
import json
import time { Date }
import ./cases { Case }
import ./ledger { Balance }
import ./orders { Child, Order }
import ./problems { OrderId, Problem }
import ./recalculation { recalculate }
import ./results { deductions, final_balance, new_account, old_account, supports }
import ./samples { date, entry, order_for }
import ./sketches { ChildSketch, Sketch }
import ./warnings { Warning }

const new_child_json: Str = embed "../examples/new_child.json"

// An old order of 500 for Ana was paid in full until her support ended in March. A new order adds
// her brother Ben, who was born in February, and takes effect in July. The statement runs
// from January to August.
fn new_child() -> Case { json.decode_strict<Case>(new_child_json) }

test "an undivided order stops with the last child that it covers" {
  expect supports(new_account(new_child())) == [500, 500, 500, 0, 0, 0, 400, 400]
  expect final_balance(new_account(new_child())) == Balance { arrears: 800, interest: 2 }

  expect supports(old_account(new_child())) == [500, 500, 500, 0, 0, 0, 0, 0]
  expect final_balance(old_account(new_child())) == Balance {}
}

test "an order by count needs no amount for a child that it doesn't cover" {
  var case = new_child()
  case.old_orders[0].monthly = :by_count([500])
  expect recalculate(case) == recalculate(new_child())
}

test "an order by count goes by how many of the children that it covers are supported" {
  var case = new_child()
  case.children[0].support_ends = date("2026-03-15")
  case.children.push(Child { name: "Cy", support_ends: date("2026-05-31") })
  case.old_orders[0].monthly = :by_count([600, 900])
  case.old_orders[0].covers = ["Cy", "Ana"]
  case.new_orders[0].monthly = :by_count([400, 700, 950])
  expect supports(old_account(case)) == [900, 900, 745.16, 600, 600, 0, 0, 0]
  expect final_balance(old_account(case)) == Balance { arrears: 2245.16, interest: 53.15 }

  expect supports(new_account(case)) == [900, 900, 745.16, 600, 600, 0, 400, 400]
  expect final_balance(new_account(case)) == Balance { arrears: 3045.16, interest: 55.15 }
}

test "credit isn't deducted after the last covered child's support ends" {
  var case = new_child()
  case.children[0].support_ends = date("2026-10-31")
  case.new_orders = [order_for("Ana", "2026-07-01", 300)]
  case.payments = List.filled_by(8, i => entry("p{i + 1}", "2026-0{i + 1}-01", 500))
  expect final_balance(new_account(case)) == Balance { credit: 400 }
  expect deductions(case) == ["2026-09 100.00", "2026-10 100.00"]
  expect recalculate(case).schedule is :recovery(plan) and plan.unrecovered == 200
}

test "a new order keeps its children when the local rules move its date" {
  var case = new_child()
  case.children[0].support_ends = date("2026-07-31")
  case.new_orders = [order_for("Ana", "2026-02-01", 300)]
  expect supports(new_account(case)) == [500, 500, 500, 500, 500, 500, 300, 0]
  expect recalculate(case).schedule is :catch_up(plan)
    and plan.installments.map(each => each.support) == [0, 0, 0, 0, 0, 0]
}

test "an earlier order doesn't come back when a later one has no child left" {
  var case = new_child()
  case.old_orders.push(order_for("Ben", "2025-12-01", 200))
  expect supports(old_account(case)) == [0, 500, 500, 500, 0, 0, 0, 0, 0]
}

test "an order without covers is for a child whose support has no start" {
  var case = new_child()
  case.old_orders[0].covers = none
  case.children[1].support_starts = none
  expect final_balance(new_account(case)) == Balance { arrears: 2300, interest: 24.50 }
}

test "an order may cover a child whose support starts after it" {
  var case = new_child()
  case.new_orders[0].from = date("2026-01-31")
  case.new_orders[0].covers = ["Ana", "Ben"]
  expect recalculate(case).months == recalculate(new_child()).months
}

test "a faulty list of covered children is refused, on an old order or a new one" {
  is_old = each(true, false)
  id = if is_old {
    OrderId { list: :old_orders, from: date("2026-01-01") }
  } else {
    OrderId { list: :new_orders, from: date("2026-02-01") }
  }

  var case = new_child()
  expect recalculate(covering(case, id, [])) fails :empty_covers(id)
  expect recalculate(covering(case, id, ["Ana", "Ana"])) fails :repeated_in_covers(id, "Ana")
  expect recalculate(covering(case, id, ["Ana", "Ben", "Ana"])) fails :repeated_in_covers(id, "Ana")
  expect recalculate(covering(case, id, ["Zed"])) fails :unknown_child("Zed")

  edit order = if is_old { case.old_orders[0] } else { case.new_orders[0] }
  order.monthly = :per_child(Map.of_pairs([("Ana", 500)]))
  expect recalculate(covering(case, id, ["Ana"])) fails :covers_on_per_child(id)
}

fn covering(take case: Case, id: OrderId, take names: List<Text>) -> Case {
  match id.list {
    :old_orders => case.old_orders[0].covers = names
    :new_orders => case.new_orders[0].covers = names
  }

  case
}

// The generated case, in which each order names its children, and has no amount to spare.
fn with_exact_orders(sketch: Sketch) -> Case {
  var case = sketch.to_case()
  names = case.children.map(child => child.name)
  for edit order in case.old_orders { make_exact(edit order, names) }
  for edit order in case.new_orders { make_exact(edit order, names) }
  case
}

fn make_exact(edit order: Order, everyone: List<Text>) {
  if order.monthly is :per_child(_) { return }
  names = order.covers else everyone
  if edit order.monthly is :by_count(totals) { totals.truncate(names.size) }
  order.covers = names
}

// Adds Dee, whom no order covers, anywhere in the list of children.
fn with_dee(sketch: Sketch, dates: ChildSketch, position: u8) -> Case {
  var case = with_exact_orders(sketch)
  case.children.insert(Int(position) % (case.children.size + 1), sketch.to_child("Dee", dates))
  case
}

fn is_about_dee(warning: Warning) -> Bool {
  match warning {
    :child_left_out(facts) => facts.child == "Dee"
    :ends_before_change(facts) => facts.child == "Dee"
    :old_order_replaced(_) | :below_minimum(_) => false
  }
}

test "a child whom no order covers changes nothing, but for the warnings about that child" (
  sketch: Sketch,
  dates: ChildSketch,
  position: u8,
) {
  var result = recalculate(with_dee(sketch, dates, position))
  result.warnings.retain(warning => not is_about_dee(warning))
  expect result == recalculate(sketch.to_case())
}

test "a child whom only the new orders cover leaves the old account and earlier months alone" (
  sketch: Sketch,
  dates: ChildSketch,
  position: u8,
) {
  var case = with_dee(sketch, dates, position)
  for edit order in case.new_orders {
    if edit order.covers is some(names) { names.push("Dee") }
    match edit order.monthly {
      :per_child(amounts) => amounts["Dee"] = 1000
      :by_count(totals) => totals.push(1000)
      :undivided(_) => {}
    }
  }

  before = recalculate(sketch.to_case())
  after = recalculate(case)
  expect after.months.map(row => row.original) == before.months.map(row => row.original)

  effective = before.effective_date.year_month()
  expect after.months.filter(row => row.month < effective)
    == before.months.filter(row => row.month < effective)
}

test "whether an order covers a later child is never guessed" (sketch: Sketch, is_old: Bool) {
  var case = sketch.to_case()
  edit history = if is_old { case.old_orders[..] } else { case.new_orders[..] }
  var doubts = List<(Date, Text)>()
  for edit order in history {
    order.covers = none
    if order.monthly is :per_child(_) { continue }
    for child in sketch.to_case().children {
      if child.support_starts is some(start) and start > order.from {
        doubts.push((order.from, child.name))
      }
    }
  }

  _ = recalculate(case) catch Problem(problem) {
    expect problem is :missing_covers(order, child)
      and (order.list == :old_orders) == is_old
      and doubts.has((order.from, child))
    return
  }

  expect doubts == []
}
