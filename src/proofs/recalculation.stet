// Lemmas about a case's schedule.
part of recalculation

// A schedule depends on what was received only through the balance.
pub proof fn same_schedule(case: Case, other: Case, balance: Balance) {
  require case.has_terms_of(other), case.children.size > 0
  claim if schedule_for(case, balance) returns a and schedule_for(other, balance) returns b {
    a == b
  }
}
