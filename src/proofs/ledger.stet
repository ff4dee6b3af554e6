// Lemmas that show that the rules leave a month's statement no choice.
part of ledger

// Two sound statements that start alike, and get the same receipts, differ only if their interest
// does.
pub proof fn is_determined(a: Statement, b: Statement, priority: Priority, rate: Rate) {
  require a.is_sound(priority), b.is_sound(priority)
  require a.opening == b.opening, a.support == b.support, a.receipts() == b.receipts()
  claim a.full_interest(rate) == b.full_interest(rate)
  claim if a.interest_charged == b.interest_charged { a == b }

  prove every at in 0..a.applications.size { a.applications[at] == b.applications[at] } by {
    applied_alike(a, b, priority, at)
  }
}

proof fn applied_alike(a: Statement, b: Statement, priority: Priority, at: Int) {
  require a.applies_in_full(priority), a.tracks_debts()
  require b.applies_in_full(priority), b.tracks_debts()
  require a.opening == b.opening, a.support == b.support, a.receipts() == b.receipts()
  require 0 <= at < a.applications.size, at < b.applications.size
  claim a.applications[at] == b.applications[at]

  if at > 0 { applied_alike(a, b, priority, at - 1) }
}
