// Lemmas that show that the rules leave a case's checks no choice.
part of checks

proof fn months_rise(checks: [Check], certified: [CertifiedBalance]) {
  require certified.all_distinct(each => each.month), lists_each(checks, certified)
  claim checks.strictly_sorted((a, b) => a.month < b.month)

  listed = checks.map(check => (check.month, check.certified))
  permutation_distinct(listed, certified.map(each => (each.month, each.balance())), pair => pair.0)
}

// Two lists of checks are the same if they're of the same balances, and against the same old
// account.
pub proof fn checked_alike(
  certified: [CertifiedBalance],
  checks: [Check],
  rows: [Row],
  other_checks: [Check],
  others: [Row],
) {
  require certified.all_distinct(each => each.month)
  require comparison.is_dated(rows), comparison.have_same_old_account(rows, others)
  require lists_each(checks, certified), lists_each(other_checks, certified)
  require every check in checks { is_old_balance(check.calculated, rows, check.month) }
  require every check in other_checks { is_old_balance(check.calculated, others, check.month) }
  claim checks == other_checks

  comparison.months_are_counted(rows)
  prove every check in checks { other_checks.has(check) }
  prove every check in other_checks { checks.has(check) }
  months_rise(checks, certified)
  months_rise(other_checks, certified)
  same_members_sorted(checks, other_checks, (a, b) => a.month < b.month)
}
