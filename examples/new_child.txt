The change takes effect on 2026-07-01.
The order says 2026-02-01, but the local rules don't reach that far back.

At the end of 2026-08
  Old order: nothing owed
  New order: 802.00 owed (800.00 arrears, 2.00 interest)

Warnings
  Support for Ana ends on 2026-03-31 in both accounts, which is before the change takes effect.
    If the ruling set that date, it gets past the limit on backdating. Put the original end date
    in `support_ends`, and enter the ruling as a new order with nothing for this child.
    If support was always to end then, there's nothing to change.

Month by month (a negative balance is a credit)
Month    Received  Old due  New due  Old interest  New interest  Old balance  New balance  Difference
2026-01    500.00   500.00   500.00          0.00          0.00         0.00         0.00        0.00
2026-02    500.00   500.00   500.00          0.00          0.00         0.00         0.00        0.00
2026-03    500.00   500.00   500.00          0.00          0.00         0.00         0.00        0.00
2026-04      0.00     0.00     0.00          0.00          0.00         0.00         0.00        0.00
2026-05      0.00     0.00     0.00          0.00          0.00         0.00         0.00        0.00
2026-06      0.00     0.00     0.00          0.00          0.00         0.00         0.00        0.00
2026-07      0.00     0.00   400.00          0.00          0.00         0.00       400.00      400.00
2026-08      0.00     0.00   400.00          0.00          2.00         0.00       802.00      802.00

How each payment is applied
Date        Kind     Id  Amount  Current  Arrears  Interest  Credit
2026-01-01  payment  p1  500.00   500.00     0.00      0.00    0.00
2026-02-01  payment  p2  500.00   500.00     0.00      0.00    0.00
2026-03-01  payment  p3  500.00   500.00     0.00      0.00    0.00

Catching up
Month    Support   Extra  To pay  Interest  Still owed
2026-09   400.00  135.31  535.31      3.32      670.01
2026-10   400.00  135.31  535.31      2.65      537.35
2026-11   400.00  135.31  535.31      1.97      404.01
2026-12   400.00  135.31  535.31      1.29      269.99
2027-01   400.00  135.31  535.31      0.62      135.30
2027-02   400.00  135.30  535.30      0.00        0.00
