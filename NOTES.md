# Notes

## Rules that must always hold
1. No month before the permitted effective date changes.
2. Every payment is applied exactly once, and in full.
3. A payment goes to debts in the supplied order of priority.
4. Recovering an overpayment never takes a future month's support below the protected minimum.
5. No money appears or vanishes: the balance is any opening balance, counted exactly once, plus the
   support and interest charged, less what was paid.
6. Nobody is in arrears, or charged interest, while they hold a credit.
7. A schedule never collects more than is owed, or gives back more than was overpaid.
8. A child whom an order doesn't cover never changes what that order charges.
9. Adding a child whom only the new orders cover changes nothing in the old account, nor any month
   before the effective date.
10. Starting partway loses nothing. Replace an accepted case's history, up to the end of any month
    before both the effective date's month and `through`, with that month's closing balance: every
    later month and the schedule stay the same.
11. `certified_balances` never changes a month or the schedule.
12. A marked expense never changes a balance of the old account, or a check.
13. Whenever there's a result, each marked expense is counted exactly once, in full, in the new account.
14. A result has exactly the warnings that README.md lists, and none of them changes a figure.
15. Credit is reported as unrecovered only if no future month pays more than the protected minimum.

## Other rules
- Without an `opening_balance`, the account starts empty, in the month of the first order or payment.
- With one, both accounts open with it in the next month, even if nothing is due then. No month up to
  its own is worked out, so a `by_count` order needs no amount for those. Its arrears bear interest
  from the first month, and it's treated like any balance carried forward.
- Each of `certified_balances` is compared with the old account at the end of its month, or with
  nothing owed if the statement starts later. They agree only if arrears, interest and credit each
  match. The gap is the certified net balance less the calculated one, and is never a refusal.
- `months_before_filing` reaches back to the same day of the month as the filing, or to the last day
  of a month that's too short to have it.
- An order that reaches further back than the local rules permit takes effect on the earliest
  permitted date, and the result gives both dates. The case isn't refused.
- From the effective date on, the new orders replace every old one, even one with a later date.
- A `per_child` order charges nothing for a child that it doesn't name. An `undivided` order holds
  in full on each day when a child that it covers is supported, and a `by_count` one goes by how many
  of them are. On a day when none is, the order charges nothing, and no earlier order comes back.
- A month's support is current for that whole month, and what's unpaid at its end becomes arrears.
  That includes the statement's last month, so `through` should be a month that's over.
- Interest is a twelfth of the yearly rate. It's charged at the end of each month, on the arrears of
  earlier months that are still unpaid then. Neither interest nor credit earns interest.
- Prorated support and interest are each rounded once a month, to the nearest cent, with halves up.
- An approved direct expense is money that the paying parent spent on the children, and counts as
  support paid. It's applied like a payment on its date, and is never an extra cost. It counts in both
  accounts, unless it's marked `approved_with_change`. Then the old account neither counts nor lists it.
- A waiver caps the new account's interest at what the old account charges, without any marked expense.
- In the report, Received is what the new account received. A marked expense's Kind is
  `expense (new order)`, and it has no `was` line. Any other payment or expense has one exactly when
  the two accounts apply it differently.
- Payments and expenses are applied by date. On the same day, payments come first, as they're listed.
- Credit is used at the end of a month, for the support that the month's payments didn't cover.
- The protected minimum covers only the months after the statement. In a past month, credit covers
  any support that wasn't paid, however little was paid, and at most there's a warning.
- A deduction is the credit divided by `months`, rounded up to a cent. If that would leave credit when
  support ends, it's raised to the smallest amount that recovers as much as the minimum allows. A month
  deducts less if the credit runs out or the minimum holds it back, and nothing if its support is at or
  below the minimum.
- Credit that future months can't absorb is reported as left over. A refund is for the court to say.
- Catch-up installments go on after support ends, and interest runs until the arrears are paid.
- Warnings sort names by their Unicode code points, so `Zoe` comes before `ana`.
- The total of `below_minimum` may be above 10^15. If it's above 2^63 - 1 cents, which no `Money` can
  hold, the warning has no `shortfall`, and the report says that it's too large to show.
- A schedule stops at December 9999, where the calendar ends.
- A case is refused if it has no children or no new order, repeats an id or a child's name, has two
  old or two new orders from one date, names an unknown child, or ends support before it starts. So
  is one with an unknown field, or with a payment, an expense or an interest waiver after `through`.
- A case is refused if a `covers` is empty, repeats a name, names an unknown child or is on a
  `per_child` order.
- A case is refused if an `undivided` or `by_count` order has no `covers`, and a child's
  `support_starts` is after that order's own `from`. That holds even if the order is never in force,
  or the local rules move its date. The refusal names the first such order and child, old orders first.
- A case is refused if a payment is marked `approved_with_change`, though it may say `false`.
- A case is refused if a marked expense is dated before the effective date's month, even where the
  local rules moved that date. Any day of that month will do. This is reported ahead of a clash with
  the opening balance, which doesn't count a marked expense.
- A case is refused if its opening balance's month isn't before `through`, or if the effective date, a
  payment or an expense is in or before that month. The effective date is reported ahead of a payment,
  since the earlier balance that it calls for may need that payment.
- A case is refused if one of `certified_balances` is after `through`, is in or before the opening
  balance's month, or repeats a month.
- A certified balance of either kind can't have both a credit and a debt. Like a negative amount,
  that's refused as the case is read.
- A `by_count` order is refused if a month that's worked out needs an amount that it doesn't list.
  That includes all of `catch_up.months`, even if the debt is paid sooner.
- Amounts can't be negative, so leave out a payment that bounced. An amount or a balance above
  10^15 is refused, to keep the arithmetic exact. That limit applies to each installment that's tried
  in the search for the smallest, which can refuse support of 10^11 a month with 100 years to catch
  up, or 10^8 with no end. Fewer `catch_up.months` may avoid this refusal and the one above.
