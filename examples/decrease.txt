The change takes effect on 2026-07-01.
The order says 2026-06-01, but the local rules don't reach that far back.

At the end of 2026-10
  Old order: 183.70 owed (179.50 arrears, 4.20 interest)
  New order: a credit of 745.25

Month by month (a negative balance is a credit)
Month    Received  Old due  New due  Old interest  New interest  Old balance  New balance  Difference
2026-05    900.00   900.00   900.00          0.00          0.00         0.00         0.00        0.00
2026-06    600.00   900.00   900.00          0.00          0.00       300.00       300.00        0.00
2026-07    900.00   900.00   650.00          1.50          0.25       301.50        50.25     -251.25
2026-08  1,020.50   900.00   650.00          0.90          0.00       181.90      -320.25     -502.15
2026-09    750.00   750.00   525.00          0.90          0.00       182.80      -545.25     -728.05
2026-10    600.00   600.00   400.00          0.90          0.00       183.70      -745.25     -928.95

How each payment is applied
Date        Kind     Id       Amount  Current  Arrears  Interest  Credit
2026-05-03  payment  may      900.00   900.00     0.00      0.00    0.00
2026-06-03  payment  jun      600.00   600.00     0.00      0.00    0.00
2026-07-03  payment  jul      900.00   650.00   250.00      0.00    0.00
                                 was   900.00     0.00      0.00    0.00
2026-08-03  payment  aug      900.00   650.00    50.00      0.25  199.75
                                 was   900.00     0.00      0.00    0.00
2026-08-20  expense  dentist  120.50     0.00     0.00      0.00  120.50
                                 was     0.00   120.50      0.00    0.00
2026-09-03  payment  sep      750.00   525.00     0.00      0.00  225.00
                                 was   750.00     0.00      0.00    0.00
2026-10-03  payment  oct      600.00   400.00     0.00      0.00  200.00
                                 was   600.00     0.00      0.00    0.00

Using the credit (any other month is paid in full)
Month    Support  Deducted  To pay  Credit left
2026-11   400.00    200.00  200.00       545.25
2026-12   400.00    200.00  200.00       345.25
2027-01   400.00    200.00  200.00       145.25
2027-02   400.00    145.25  254.75         0.00
