The change takes effect on 2026-03-01.
Opening balance at the end of 2025-12: 1,250.00 owed (1,000.00 arrears, 250.00 interest)

At the end of 2026-04
  Old order: 1,084.00 owed (800.00 arrears, 284.00 interest)
  New order: 678.00 owed (400.00 arrears, 278.00 interest)

The old account against the certified balances
  2026-01: agrees
  2026-02: same total, divided differently
    Certified: 1,068.00 owed (1,000.00 arrears, 68.00 interest)
    Calculated: 1,068.00 owed (800.00 arrears, 268.00 interest)
  2026-04: differs by 100.00
    Certified: 1,184.00 owed (900.00 arrears, 284.00 interest)
    Calculated: 1,084.00 owed (800.00 arrears, 284.00 interest)

Month by month (a negative balance is a credit)
Month    Received  Old due  New due  Old interest  New interest  Old balance  New balance  Difference
2026-01    600.00   600.00   600.00         10.00         10.00     1,260.00     1,260.00        0.00
2026-02    800.00   600.00   600.00          8.00          8.00     1,068.00     1,068.00        0.00
2026-03    600.00   600.00   400.00          8.00          6.00     1,076.00       874.00     -202.00
2026-04    600.00   600.00   400.00          8.00          4.00     1,084.00       678.00     -406.00

How each payment is applied
Date        Kind     Id  Amount  Current  Arrears  Interest  Credit
2026-01-05  payment  p1  600.00   600.00     0.00      0.00    0.00
2026-02-05  payment  p2  800.00   600.00   200.00      0.00    0.00
2026-03-05  payment  p3  600.00   400.00   200.00      0.00    0.00
                            was   600.00     0.00      0.00    0.00
2026-04-05  payment  p4  600.00   400.00   200.00      0.00    0.00
                            was   600.00     0.00      0.00    0.00

Catching up
Month    Support   Extra  To pay  Interest  Still owed
2026-05   400.00  339.31  739.31      0.61      339.30
2026-06   400.00  339.30  739.30      0.00        0.00
