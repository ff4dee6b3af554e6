# Notes

## Open questions about the spec
1. **What is an approved direct expense?** It's taken to be money that the paying parent spent on
   the children, such as school fees, which the court counts as support. It's applied like a payment
   on its date, under the old order and the new one alike. It's never an extra cost to that parent.
2. **Does the protected minimum cover past months?** It's taken to cover only the months after the
   statement. In a past month, credit covers any support that wasn't paid, however little was paid.
   Otherwise a parent could be in arrears, and charged interest, while holding a credit.
3. **What becomes of credit that future months can't absorb?** It's reported as left over. Whether
   it's refunded is for the court to say.
4. **What if the order reaches further back than the local rules permit?** It takes effect on the
   earliest permitted date, and the result gives both dates. The case isn't refused.
5. **Does an old order cover a child who joins the case later?** An `undivided` or `by_count` order is
   taken to cover every child in the case, even one who's added by the new order. So an `undivided`
   old order goes on charging for a new baby after the elder child's support ends, even before the
   effective date, and a `by_count` one is refused if it has no amount for the larger family. The
   alternative is for each order to say which children it covers. Today only `per_child` can.
6. **Should a case be refused over a figure that wouldn't be in its result?** It is, in two ways. A
   `by_count` order needs its amounts for all of `catch_up.months`, even if the debt is paid sooner.
   And the limit of 10^15 applies to each installment that's tried in the search for the smallest,
   which can refuse support of 10^11 a month with 100 years to catch up, or 10^8 with no end. Fewer
   `months` helps with both. The alternative is to look only at the months that are used, and to search
   with a second copy of the ledger in wider numbers.

## Rules that must always hold
1. No month before the permitted effective date changes.
2. Every payment is applied exactly once, and in full.
3. A payment goes to debts in the supplied order of priority.
4. Recovering an overpayment never takes a future month's support below the protected minimum.
5. No money appears or vanishes: the balance is the support and interest charged, less what was paid.
6. Nobody is in arrears, or charged interest, while they hold a credit.
7. A schedule never collects more than is owed, or gives back more than was overpaid.

## Other rules
- The account starts empty, in the month of the first order or payment. There's no opening balance,
  so earlier arrears have to be given as the orders and payments that led to them.
- `months_before_filing` reaches back to the same day of the month as the filing, or to the last day
  of a month that's too short to have it.
- From the effective date on, the new orders replace every old one, even one with a later date.
- A `per_child` order charges nothing for a child that it doesn't name. An `undivided` order holds
  in full until the last child's support ends.
- A month's support is current for that whole month, and what's unpaid at its end becomes arrears.
  That includes the statement's last month, so `through` should be a month that's over.
- Interest is a twelfth of the yearly rate. It's charged at the end of each month, on the arrears of
  earlier months that are still unpaid then. Neither interest nor credit earns interest.
- Prorated support and interest are each rounded once a month, to the nearest cent, with halves up.
- Payments and expenses are applied by date. On the same day, payments come first, as they're listed.
- Credit is used at the end of a month, for the support that the month's payments didn't cover.
- A deduction is the credit divided by `months`, rounded up to a cent, or less if the credit runs out
  or the protected minimum holds it back. A month whose support is at or below the minimum has none.
- Catch-up installments go on after support ends, and interest runs until the arrears are paid.
- A schedule stops at December 9999, where the calendar ends.
- A case is refused if it has no children or no new order, repeats an id or a child's name, has two
  old or two new orders from one date, names an unknown child, or ends support before it starts. So
  is one with an unknown field, or with a payment, an expense or an interest waiver after `through`.
- A `by_count` order is refused if a month that's worked out needs an amount that it doesn't list.
- Amounts can't be negative, so leave out a payment that bounced. An amount or a balance above
  10^15 is refused, to keep the arithmetic exact.
