import ./samples { date, month }

const children: List<Child> = [
  Child { name: "Ana", support_ends: date("2026-04-10") },
  Child { name: "Ben", support_ends: date("2026-06-30") },
]

fn order(from: Str, take monthly: Terms) -> Order { Order { from: date(from), monthly } }

fn march_to_july(orders: [Order], proration: Proration) -> List<Amount> {
  months = month("2026-03").through(month("2026-07"))
  months.map(each => support_for(each, orders, children, proration))
}

test "an order by count steps down as each child's support ends" {
  orders = [order("2020-01-01", :by_count([600, 900]))]
  expect march_to_july(orders, :by_day) == [900, 700, 600, 600, 0]
  expect march_to_july(orders, :whole_month) == [900, 900, 600, 600, 0]
}

test "an order per child drops that child's amount, and covers only those that it names" {
  both = [order("2020-01-01", :per_child(Map.of_pairs([("Ana", 300), ("Ben", 450)])))]
  expect march_to_july(both, :by_day) == [750, 550, 450, 450, 0]

  only_ana = [order("2020-01-01", :per_child(Map.of_pairs([("Ana", 300)])))]
  expect march_to_july(only_ana, :by_day) == [300, 100, 0, 0, 0]
}

test "an undivided order holds until the last child's support ends" {
  expect march_to_july([order("2020-01-01", :undivided(800))], :by_day) == [800, 800, 800, 800, 0]
}

test "the latest order applies, however they're listed, and nothing is due before the first" {
  orders = [order("2026-05-17", :undivided(620)), order("2026-04-16", :undivided(310))]
  expect march_to_july(orders, :by_day) == [0, 155, 460, 620, 0]
  expect march_to_july(orders, :whole_month) == [0, 0, 310, 620, 0]
  expect march_to_july(orders.reversed(), :by_day) == march_to_july(orders, :by_day)
}

test "a child born on a leap day counts for one day in 29" {
  baby = Child { name: "Cy", support_starts: date("2024-02-29"), support_ends: date("2042-02-28") }
  orders = [order("2020-01-01", :undivided(100))]
  expect support_for(month("2024-02"), orders, [baby], :by_day) == 3.45
}

test "an order by count has to cover the number of children" {
  expect march_to_july([order("2020-01-01", :by_count([600]))], :by_day) fails MissingAmount {
    children: 2,
    ..,
  }
}

test "the largest amount can be prorated" {
  orders = [order("2020-01-01", :undivided(1_000_000_000_000_000))]
  expect support_for(month("2026-03"), orders, children, :by_day) == 1_000_000_000_000_000
}
