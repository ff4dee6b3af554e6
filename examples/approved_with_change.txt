The change takes effect on 2026-03-01.
Opening balance at the end of 2025-12: 1,250.00 owed (1,000.00 arrears, 250.00 interest)

At the end of 2026-04
  Old order: 1,084.00 owed (800.00 arrears, 284.00 interest)
  New order: 372.00 owed (100.00 arrears, 272.00 interest)

The old account against the certified balances
  2026-04: agrees

Month by month (a negative balance is a credit)
Month    Received  Old due  New due  Old interest  New interest  Old balance  New balance  Difference
2026-01    600.00   600.00   600.00         10.00         10.00     1,260.00     1,260.00        0.00
2026-02    800.00   600.00   600.00          8.00          8.00     1,068.00     1,068.00        0.00
2026-03    900.00   600.00   400.00          8.00          3.00     1,076.00       571.00     -505.00
2026-04    600.00   600.00   400.00          8.00          1.00     1,084.00       372.00     -712.00

How each payment is applied
Date        Kind                 Id    Amount  Current  Arrears  Interest  Credit
2026-01-05  payment              p1    600.00   600.00     0.00      0.00    0.00
2026-02-05  payment              p2    800.00   600.00   200.00      0.00    0.00
2026-03-05  payment              p3    600.00   400.00   200.00      0.00    0.00
                                          was   600.00     0.00      0.00    0.00
2026-03-20  expense (new order)  fees  300.00     0.00   300.00      0.00    0.00
2026-04-05  payment              p4    600.00   400.00   200.00      0.00    0.00
                                          was   600.00     0.00      0.00    0.00

Catching up
Month    Support   Extra  To pay  Interest  Still owed
2026-05   400.00  186.00  586.00      0.00      186.00
2026-06   400.00  186.00  586.00      0.00        0.00
