# Support Order Backdated

A library, with a small command, that recalculates child support after an order is changed
retroactively. It rebuilds each month's support, reapplies every payment to current support, arrears
and interest, and compares the old account with the new one. Then it plans how to catch up, or how
to use the credit. It knows no jurisdiction's law, so you supply the local rules.

## Run it

    stet build
    tmp/main examples/decrease.json          # a report, as in examples/decrease.txt
    tmp/main --json < examples/increase.json # the whole result, as JSON

It exits with 1 for a faulty case, 2 for a wrong option or an unreadable file, and 3 if output is lost.

## Call it

`recalculate` takes a `Case` (src/cases.stet), built in code or read from JSON, and uses no files or
clock. From a module in src/:

```stet
import json
import ./cases { Case }
import ./recalculation { recalculate }

pub fn print_differences(case_json: Str) {
  result = recalculate(json.decode_strict<Case>(case_json))
  for row in result.months { Console.print("{row.month} {row.difference()}") }
  if result.schedule is :recovery(plan) {
    for each in plan.deductions { Console.print("pay {each.to_pay} in {each.month}") }
  }
}
```

## A case

See examples/ for two whole cases. A field marked `?` may be left out.

| Field | Holds |
|-|-|
| `children` | Each child's `name`, `support_ends` (the last day it's due) and `support_starts?` |
| `old_orders`, `new_orders` | Each order's `from` date and `monthly` amount: `{"per_child": {"Ana": 250}}`, `{"by_count": [600, 900]}` (for one child, two, …) or `{"undivided": 500}` |
| `filed` | The date when the change was applied for |
| `payments?`, `direct_expenses?` | Each one's `id`, `date` and `amount`. List only approved expenses, which count as support paid |
| `through` | The statement's last month. The schedule starts in the next |
| `rules` | The local rules, below |

| Rule | Says |
|-|-|
| `backdating` | How far back a change may reach: `{"months_before_filing": 0}` or `"unlimited"` |
| `proration` | `"by_day"`, or `"whole_month"` to charge the amount that's in force on the 1st |
| `priority` | `"current"`, `"arrears"` and `"interest"`, in the order that they're paid |
| `yearly_interest_percent` | Simple interest on arrears, to three decimal places |
| `no_extra_interest_through?` | The last month in which the change can't add interest |
| `catch_up` | The most `months` to take, and a fixed `installment?`. Without one, it's the smallest that clears the debt in time |
| `recovery` | The `months` to spread a credit over, and the `protected_minimum`, which may make it take longer |

NOTES.md has the open questions, and the details of rounding and timing.

## What's proved

Whenever `recalculate` returns a result:

- In every month before the one with the effective date, the old and new accounts are identical. The
  effective date is never before the first new order's, nor in a month that the rules don't reach.
- In both accounts, every payment and expense is applied exactly once, in full, in its own month.
- No debt is overpaid, none is paid until those ahead of it are cleared, and credit comes last.
- Each net balance is the previous one, plus the support and interest charged, less what was received.
  Nobody holds a credit and a debt at once, or is charged interest in a month that opens in credit.
- A month with a deduction still pays at least the protected minimum, and no month has two.
- The deductions and what's reported as unrecovered add up to the credit. Catch-up payments add up to
  the debt and its later interest, less what's reported as remaining, and never overshoot.

## What's only tested

- The amount of each month's support and interest, including the split within the month of the
  effective date, the sequence of payments within a month, and how a month's closing balance divides
  between arrears and interest. Generated cases are compared with an independent day-by-day model.
- That a schedule is even, that its installment is the smallest that works, and that a parent who
  follows it ends with the balance that it promises.
- That sound cases are accepted and faulty ones refused, and the JSON and the printed report.
- Size: a history of 9,999 years and 240,000 payments, which takes about a second.
