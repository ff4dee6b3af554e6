The change takes effect on 2026-05-01.
The order says 2026-02-01, but the local rules don't reach that far back.

At the end of 2026-07
  Old order: 1,203.00 owed (1,200.00 arrears, 3.00 interest)
  New order: nothing owed

Warnings
  The new order of 2026-02-01 leaves out Ben, so it charges no support for that child.
    If the ruling didn't end that support, enter the order for all the children, with this one's amount.
    If it did, a `per_child` order can say so by naming the child with 0.
  Support for Ana ends on 2026-01-31 in both accounts, which is before the change takes effect.
    If the ruling set that date, it gets past the limit on backdating. Put the original end date
    in `support_ends`, and enter the ruling as a new order with nothing for this child.
    If support was always to end then, there's nothing to change.
  The old order of 2026-06-01 is later than the first new order, but the new orders replace it.
    If the ruling left it standing, list it in `new_orders` too.
  Credit was used in place of payment, and left support short of the protected minimum.
    The first such month is 2026-07, and the last is 2026-07. The total shortfall is 150.00.
    The balance counts that as paid. Check that every payment is listed, and whether the ruling
    lets credit cover it. If it doesn't, the shortfall is still to be paid.

Month by month (a negative balance is a credit)
Month    Received  Old due  New due  Old interest  New interest  Old balance  New balance  Difference
2026-01    600.00   600.00   600.00          0.00          0.00         0.00         0.00        0.00
2026-02    600.00   600.00   600.00          0.00          0.00         0.00         0.00        0.00
2026-03    600.00   600.00   600.00          0.00          0.00         0.00         0.00        0.00
2026-04    600.00   600.00   600.00          0.00          0.00         0.00         0.00        0.00
2026-05    600.00   600.00   400.00          0.00          0.00         0.00      -200.00     -200.00
2026-06    600.00   900.00   400.00          0.00          0.00       300.00      -400.00     -700.00
2026-07      0.00   900.00   400.00          3.00          0.00     1,203.00         0.00   -1,203.00

How each payment is applied
Date        Kind     Id  Amount  Current  Arrears  Interest  Credit
2026-01-05  payment  p1  600.00   600.00     0.00      0.00    0.00
2026-02-05  payment  p2  600.00   600.00     0.00      0.00    0.00
2026-03-05  payment  p3  600.00   600.00     0.00      0.00    0.00
2026-04-05  payment  p4  600.00   600.00     0.00      0.00    0.00
2026-05-05  payment  p5  600.00   400.00     0.00      0.00  200.00
                            was   600.00     0.00      0.00    0.00
2026-06-05  payment  p6  600.00   400.00     0.00      0.00  200.00
                            was   600.00     0.00      0.00    0.00

There's nothing to catch up on or to recover.
