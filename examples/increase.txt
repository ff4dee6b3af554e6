The change takes effect on 2026-08-01.

At the end of 2026-12
  Old order: nothing owed
  New order: 1,267.50 owed (1,250.00 arrears, 17.50 interest)

Month by month (a negative balance is a credit)
Month    Received  Old due  New due  Old interest  New interest  Old balance  New balance  Difference
2026-07    500.00   500.00   500.00          0.00          0.00         0.00         0.00        0.00
2026-08    500.00   500.00   750.00          0.00          0.00         0.00       250.00      250.00
2026-09      0.00   500.00   750.00          0.00          0.00       500.00     1,000.00      500.00
2026-10  1,000.00   500.00   750.00          0.00          0.00         0.00       750.00      750.00
2026-11    500.00   500.00   750.00          0.00          7.50         0.00     1,007.50    1,007.50
2026-12    500.00   500.00   750.00          0.00         10.00         0.00     1,267.50    1,267.50

How each payment is applied
Date        Kind     Id      Amount  Current  Arrears  Interest  Credit
2026-07-01  payment  1041    500.00   500.00     0.00      0.00    0.00
2026-08-01  payment  1042    500.00   500.00     0.00      0.00    0.00
2026-10-01  payment  1043  1,000.00   750.00   250.00      0.00    0.00
                                was   500.00   500.00      0.00    0.00
2026-11-01  payment  1044    500.00   500.00     0.00      0.00    0.00
2026-12-01  payment  1045    500.00   500.00     0.00      0.00    0.00

Catching up
Month    Support   Extra  To pay  Interest  Still owed
2027-01   750.00  216.54  966.54     10.51    1,061.47
2027-02   750.00  216.54  966.54      8.45      853.38
2027-03   750.00  216.54  966.54      6.37      643.21
2027-04   750.00  216.54  966.54      4.27      430.94
2027-05   750.00  216.54  966.54      2.14      216.54
2027-06   750.00  216.54  966.54      0.00        0.00
