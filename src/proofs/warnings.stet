// Lemmas that show why one day is enough to tell whether an order leaves a child out.
part of warnings

// These are the case's new orders, by date.
spec fn is_history_of(history: [Order], case: Case) -> Bool {
  history.strictly_sorted((a, b) => a.from < b.from)
    and (every order in history {
      any other in case.new_orders { other.from == order.from }
    })
    and every other in case.new_orders {
      any order in history { other.from == order.from }
    }
}

proof fn dates_rise(history: [Order], case: Case) {
  require case.new_orders.all_distinct(order => order.from),
    is_permutation(history, case.new_orders)
  require history.sorted((a, b) => a.from < b.from)
  claim is_history_of(history, case)
}

// An order governs from its own date until the next one's.
proof fn governs_until_next(case: Case, history: [Order], at: Int, day: Date) {
  require is_history_of(history, case), 0 <= at < history.size
  claim (governing(case.new_orders, day)?.from == history[at].from)
    == (history[at].from <= day and (at + 1 == history.size or day < history[at + 1].from))
}

proof fn first_day_decides(case: Case, history: [Order], at: Int, child: Child, first: Date) {
  require is_history_of(history, case), 0 <= at < history.size

  spec start = max(history[at].from, case.effective_date())

  require first == max(start, child.support_starts else start)

  claim overlap(history[at], child, case)
    == (first <= child.support_ends and (at + 1 == history.size or first < history[at + 1].from))

  governs_until_next(case, history, at, first)

  // No day in common comes before `first`, so if that day is too late, they all are.
  prove every day: Date {
    if child.is_eligible(day)
        and case.is_changed_on(day)
        and governing(case.new_orders, day)?.from == history[at].from {
      first <= day and (at + 1 == history.size or day < history[at + 1].from)
    }
  } by {
    governs_until_next(case, history, at, day)
  }
}
