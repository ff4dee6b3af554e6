# Notes

## Rules that must always hold
1. No month before the permitted effective date changes.
2. Every payment and expense is applied exactly once, in full, in the supplied order of priority. A
   marked expense is applied only in the new account, and never changes an old balance or a check.
3. Recovering an overpayment never takes a future month's support below the protected minimum. Credit
   is reported as unrecovered only if no future month pays more than that minimum.
4. No money appears or vanishes: the balance is any opening balance, counted exactly once, plus the
   support and interest charged, less what was paid.
5. Nobody is in arrears, or charged interest, while they hold a credit.
6. A schedule never collects more than is owed, or gives back more than was overpaid.
7. A child whom an order doesn't cover never changes what that order charges. So adding a child whom
   only the new orders cover changes nothing in the old account, nor any month before the effective date.
8. Starting partway loses nothing. Replace an accepted case's history, up to the end of any month
   before both the effective date's month and `through`, with that month's closing balance: every
   later month and the schedule stay the same.
9. `certified_balances` never changes a month or the schedule.
10. A result has exactly the warnings that README.md lists, and none of them changes a figure.

## Other rules
These are the ones that neither SPEC.md nor README.md gives.

- Without an `opening_balance`, the statement starts in the month of the first order, payment or expense.
- `months_before_filing` reaches back to the same day of the month as the filing, or to the last day
  of a month that's too short to have it. An order that reaches further back isn't refused, and the
  result gives its date as well as the effective date.
- An `undivided` order holds in full on each day when a child that it covers is supported, and a
  `by_count` one goes by how many of them are. When none is, no earlier order comes back.
- A month's support is current for that whole month. At its end, credit covers what's unpaid, the rest
  becomes arrears, and interest is charged on the earlier arrears that are still unpaid then. That
  includes the statement's last month, so `through` should be a month that's over. Credit earns no interest.
- Prorated support and interest are each rounded once a month, to the nearest cent, with halves up.
- A direct expense is money that the paying parent spent on the children, and is never an extra cost.
  The old account's interest, which is a waiver's cap, is worked out without any marked expense.
- Catch-up installments go on after support ends, and interest runs until the arrears are paid.
- Either kind of schedule stops at December 9999, where the calendar ends. A refund of unrecovered
  credit is for the court to say.
- Warnings sort names by their Unicode code points, so `Zoe` comes before `ana`.
- The total of `below_minimum` may be above 10^15. If it's above 2^63 - 1 cents, which no `Money` can
  hold, the warning has no `shortfall`, and the report says that it's too large to show.
- A case is refused for the first of these faults that it has. Old orders are checked before new ones,
  and payments before expenses, each as they're listed.
  1. It can't be read, as when it has an unknown field or a negative amount. So leave out a payment
     that bounced.
  2. It has no children.
  3. Its interest waiver ends after `through`.
  4. A child's name is repeated, or their support ends before it starts.
  5. Two old or two new orders have one date, an order names an unknown child, or a `covers` is on a
     `per_child` order, is empty or repeats a name.
  6. A payment or an expense repeats an id, or is dated after `through`.
  7. An order lacks a `covers` that README.md calls for. That goes by its own `from`, even if it's never
     in force or the local rules move its date. The refusal names the first such order and child.
  8. A payment is marked, though it may say `false`. Or a marked expense is dated before the effective
     date's month, even where the local rules moved that date. Any day of that month will do.
  9. Its opening balance's month isn't before `through`, or else the effective date, or else a payment
     or an expense, is in or before that month. The effective date comes ahead of a payment, since the
     earlier balance that it calls for may need that payment.
  10. One of `certified_balances` is outside the months that README.md allows, or repeats a month.
  11. A month that's worked out needs an amount that a `by_count` order doesn't list, or a total is
      above 10^15, which keeps the arithmetic exact. All of `catch_up.months` are worked out, even if
      the debt is paid sooner. The limit applies to each installment that's tried in the search for the
      smallest, which can refuse support of 10^11 a month with 100 years to catch up, or 10^8 with no
      end. Fewer `catch_up.months` may avoid either refusal.
