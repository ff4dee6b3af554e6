// Compares the old account with the balances that the support agency certified later.
must only panic explicitly

part proofs/checks

import time { YearMonth }
import ./cases { CertifiedBalance }
import ./comparison { Row }
import ./ledger { Balance }
import ./money { Money }

// `calculated` is from the old account, since the agency's record doesn't yet show the change.
pub data Check { month: YearMonth, certified: Balance, calculated: Balance }

// The same total isn't enough, since only arrears bear interest.
pub fn Check.agrees(self) -> Bool { @certified == @calculated }

// How much more the agency says that the paying parent owes.
pub fn Check.gap(self) -> Money { @certified.net() - @calculated.net() }

// Each certified balance has one check, in month order.
pub spec fn lists_each(checks: [Check], certified: [CertifiedBalance]) -> Bool {
  is_permutation(
    checks.map(check => (check.month, check.certified)),
    certified.map(each => (each.month, each.balance())),
  ) and every at in 1..checks.size { checks[at - 1].month <= checks[at].month }
}

// It's the old account's closing balance for this month, or nothing owed before the first row.
pub spec fn is_old_balance(balance: Balance, rows: [Row], month: YearMonth) -> Bool {
  (any row in rows { row.month == month and row.original.closing == balance })
    or (balance == Balance {} and every row in rows { month < row.month })
}

fn old_balance(rows: [Row], month: YearMonth) -> Balance {
  proved require rows.size > 0 and comparison.is_dated(rows) and month <= rows[rows.size - 1].month
  claim is_old_balance(result, rows, month)

  proof comparison.months_are_counted(rows)
  at = rows[0].month.months_until(month)
  if at < 0 { Balance {} } else { rows[at].original.closing }
}

pub fn check_balances(certified: [CertifiedBalance], rows: [Row]) -> List<Check> {
  proved require rows.size > 0 and comparison.is_dated(rows)
  proved require every each in certified { each.month <= rows[rows.size - 1].month }
  claim lists_each(result, certified)
  claim every check in result { is_old_balance(check.calculated, rows, check.month) }

  certified
    .map(each => Check {
      month: each.month,
      certified: each.balance(),
      calculated: old_balance(rows, each.month),
    })
    .sorted_by(check => check.month)
}
