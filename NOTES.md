# Notes

## Open questions about the spec
1. **What is an approved direct expense?** It's taken to be money that the paying parent spent on
   the children, such as school fees, which the court counts as support. It's applied like a payment
   on its date, under the old order and the new one alike. It's never an extra cost to that parent.
2. **Does the protected minimum cover past months?** It's taken to cover only the months after the
   statement. In a past month, credit covers any support that wasn't paid, however little was paid.
   Otherwise a parent could be in arrears, and charged interest, while holding a credit.
3. **What becomes of credit that future months can't absorb?** It's reported as left over. Whether
   it's refunded is for the court to say.

## Rules that must always hold
1. No month before the permitted effective date changes.
2. Every payment is applied exactly once, and in full.
3. A payment goes to debts in the supplied order of priority.
4. Recovering an overpayment never takes a future month's support below the protected minimum.
5. No money appears or vanishes: the balance is the support and interest charged, less what was paid.
6. Nobody is in arrears, or charged interest, while they hold a credit.
7. A schedule never collects more than is owed, or gives back more than was overpaid.
