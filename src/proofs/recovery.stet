// Lemmas that show why a binary search finds the smallest share.
part of recovery

// A schedule that was made with some share also keeps to the one that can be read from it.
proof fn takes_own_share(schedule: Schedule, share: Int, credit: Amount, rules: RecoveryRules) {
  require share >= rules.even_cents(credit)
  require schedule.takes_shares(share, credit, rules.protected_minimum)
  claim schedule.share(credit, rules) <= share
  claim schedule.takes_shares(schedule.share(credit, rules), credit, rules.protected_minimum)
}

// Months without support make no difference to whether a share falls short.
pub proof fn support_has_ended(
  share: Int,
  credit: Amount,
  front: [Int],
  supports: [Int],
  minimum: Amount,
) {
  require share >= 0, front.size <= supports.size, front == supports[..front.size]
  require every at in front.size..supports.size { supports[at] == 0 }
  claim if falls_short(share, credit, front, minimum) {
    falls_short(share, credit, supports, minimum)
  }
}
