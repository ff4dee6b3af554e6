# Support Order Backdated

When a court changes a child support order with effect from months ago, both parents need to know where
they stand. This library works that out, and comes with a small command. It rebuilds each month's
support, applies every payment again, and plans how to catch up on a debt or give back an overpayment.
It knows no jurisdiction's law, so you supply the local rules.

## A first case

A parent paid 600 a month for Ana from January to March. Then the court lowered the order to 400, with
effect from February. Run this in the project's folder to build the command and give it that case:

```sh
stet build src/backdate/main.stet -o tmp/main
tmp/main <<'END'
{
  "children": [{"name": "Ana", "support_ends": "2033-06-30"}],
  "old_orders": [{"from": "2026-01-01", "monthly": {"undivided": 600}}],
  "new_orders": [{"from": "2026-02-01", "monthly": {"undivided": 400}}],
  "filed": "2026-02-01",
  "payments": [
    {"id": "jan", "date": "2026-01-05", "amount": 600},
    {"id": "feb", "date": "2026-02-05", "amount": 600},
    {"id": "mar", "date": "2026-03-05", "amount": 600}
  ],
  "through": "2026-03",
  "rules": {
    "backdating": {"months_before_filing": 0},
    "proration": "by_day",
    "priority": ["current", "arrears", "interest"],
    "yearly_interest_percent": 12,
    "catch_up": {"months": 4},
    "recovery": {"months": 2, "protected_minimum": 150}
  }
}
END
```

It prints this report:

```text
The change takes effect on 2026-02-01.

At the end of 2026-03
  Old order: nothing owed
  New order: a credit of 400.00

Month by month (a negative balance is a credit)
Month    Received  Old due  New due  Old interest  New interest  Old balance  New balance  Difference
2026-01    600.00   600.00   600.00          0.00          0.00         0.00         0.00        0.00
2026-02    600.00   600.00   400.00          0.00          0.00         0.00      -200.00     -200.00
2026-03    600.00   600.00   400.00          0.00          0.00         0.00      -400.00     -400.00

How each payment is applied
Date        Kind     Id   Amount  Current  Arrears  Interest  Credit
2026-01-05  payment  jan  600.00   600.00     0.00      0.00    0.00
2026-02-05  payment  feb  600.00   400.00     0.00      0.00  200.00
                             was   600.00     0.00      0.00    0.00
2026-03-05  payment  mar  600.00   400.00     0.00      0.00  200.00
                             was   600.00     0.00      0.00    0.00

Using the credit (any other month is paid in full)
Month    Support  Deducted  To pay  Credit left
2026-04   400.00    200.00  200.00       200.00
2026-05   400.00    200.00  200.00         0.00
```

The parent has overpaid by 400, and gets it back by paying 200 less in April and in May.

The report compares two accounts. The *old account* charges what the old orders set. The *new account*
switches to the new orders on the *effective date*, which is the day when the change takes effect.
Together they make the *statement*, which runs to the month that `through` gives, and the *schedule*
plans the months after it. *Arrears* are support that's overdue. A `was` line shows how the old account
applied a payment or an expense, and is there only if the two accounts apply it differently.

The command also reads a case from a file, and can print the whole result as JSON. The folder examples/
has seven more cases, each with its report.

    tmp/main examples/decrease.json
    tmp/main --json examples/increase.json

It exits with 1 for a faulty case, 2 for a wrong option or an unreadable file, and 3 if output is lost.

It's proved that no month before the effective date's month changes, that every payment is applied
exactly once in the order of priority, and that giving back a credit never takes a future month below
the protected minimum. Reading the JSON and printing the report are only tested. The sections from
[What's proved](#whats-proved) on say just how far each of these goes. Before you rely on a result, read
[Limits to know](#limits-to-know).

## Writing a case

A case has these fields. One that's marked `?` may be left out.

| Field | Meaning |
|-|-|
| `children` | Each child has a `name`, a `support_ends` (the last day it's due) and a `support_starts?`. |
| `old_orders`, `new_orders` | Each order has a `from` date and a `monthly` amount, which is `{"per_child": {"Ana": 250}}`, `{"by_count": [600, 900]}` (for one child, two, …) or `{"undivided": 500}`. The last two kinds may have `covers?`, as described below. |
| `filed` | This is the date when the change was applied for. |
| `opening_balance?` | This is a [certified balance](#certified-balances) to start from. |
| `payments?`, `direct_expenses?` | Each has an `id`, a `date` and an `amount`. List only approved expenses, which count as support paid. An expense may be [marked](#an-expense-thats-approved-with-the-change) with `approved_with_change?`. |
| `certified_balances?` | These are later certified balances to check against, in any order. |
| `through` | This is the statement's last month. The schedule starts in the next. |
| `rules` | These are the local rules. |

The program takes these local rules.

| Rule | Meaning |
|-|-|
| `backdating` | It says how far back a change may reach, as `{"months_before_filing": 0}` or `"unlimited"`. |
| `proration` | With `"by_day"`, each day bears its share of the monthly amount. With `"whole_month"`, a month is charged the amount that's in force on the 1st. |
| `priority` | It lists `"current"`, `"arrears"` and `"interest"`, in the order that they're paid. |
| `yearly_interest_percent` | Arrears bear simple interest at this rate, which has up to three decimal places. |
| `no_extra_interest_through?` | This is a waiver. Up to and including this month, the change can't add interest. |
| `catch_up` | It has the most `months` to take, and a fixed `installment?`. Without one, the installment is the smallest that clears the debt in time. |
| `recovery` | It has the `months` to spread a credit over, and the `protected_minimum`, which may make it take longer. If support would end first, the deduction is raised just enough to recover all that the minimum allows. |

NOTES.md has the details of rounding, timing and refusals.

## Limits to know

- **A later statement starts a schedule's term again, unless you lower `months`.** Say that a credit of
  800 is spread over four months, at 200 each. If you run the case again after the first, the 600 that's
  left is spread over four more, at 150 each. Lower `months` to 3 to keep to the first schedule. The same
  goes for catching up.
- **A payment that's made ahead of its month is credit, like any overpayment.** If July's support is
  paid on June 30, a statement through June spreads it over the schedule, and still asks for a payment
  in July.
- **`whole_month` goes by the 1st, even in the month of the first order or of the effective date.** So a
  first order of January 2 charges nothing for January, and a change that takes effect on March 2 leaves
  March at the old amount.
- **A viewer may reverse the rest of a report's line after an id in a right-to-left script,** such as
  Hebrew or Arabic, so that its figures appear under the wrong headings. The text and the JSON are right.

The sections below give the limits of each feature, and [Where the proofs stop](#where-the-proofs-stop)
has those of the proofs.

## Whom an order covers

A `per_child` order covers the children that it names, and charges nothing for any other. An `undivided`
or `by_count` order, old or new, counts only the children that its `covers` names, and charges nothing
on a day when none of them is supported. So when a new order adds a child, say whom the old one was
for, as examples/new_child.json does:

    {"from": "2026-01-01", "monthly": {"undivided": 500}, "covers": ["Ana"]}

Without `covers`, an order covers every child. But if a child's `support_starts` is after the order's
`from`, the case is refused until that order has `covers`. **An order without it is taken to cover any
child who has no `support_starts`, even one whom the court added later,** and there's no warning. The
same goes for a child whose `support_starts` is on or before the order's date.

## Certified balances

A certified balance is what the support agency says stood at the end of a `month`. Its `arrears?`,
`interest?` and `credit?` are each 0 if left out, and it can't have both a credit and a debt. These are
from examples/certified_balances.json:

    "opening_balance": {"month": "2025-12", "arrears": 1000, "interest": 250},
    "certified_balances": [{"month": "2026-04", "arrears": 900, "interest": 284}, …],

**To start from one,** give it as `opening_balance`. Both accounts open with it in the next month, and
its arrears bear interest from then on. Still list the old orders that set the later amounts, but leave
out the payments and expenses up to the end of its month, which it already counts. That month has to be
before both `through` and the effective date's month, so a change that reaches further back needs an
earlier balance.

**To check against later ones,** list them in `certified_balances`, at most one a month, after any
opening balance and up to `through`. Each is compared with the old account at the end of its month, so
**a later balance must be from before the agency entered the change.** One from after that will show
the change itself as a difference. The result's `checks` has each one's `month`, `certified` and
`calculated`, and the report says:

    2026-04: differs by 100.00
      Certified: 1,184.00 owed (900.00 arrears, 284.00 interest)
      Calculated: 1,084.00 owed (800.00 arrears, 284.00 interest)

A check `agrees()` only if arrears, interest and credit each match. Its `gap()` is the certified net
balance less the calculated one. A difference isn't a refusal, and changes no figure.

## An expense that's approved with the change

A direct expense counts in both accounts, unless you mark it. **Mark it if the court approved it in the
ruling that changed the order,** so that the agency's record doesn't have it yet. Unmarked, it would
make a correct certified balance differ, and the change look smaller than it is. Don't mark one that
the agency has already counted. This is from examples/approved_with_change.json:

    {"id": "fees", "date": "2026-03-20", "amount": 300, "approved_with_change": true}

The old account leaves it out, and doesn't list it among its `applications`, so the two accounts' lists
may not line up. The new account applies it like any other expense, so it can clear a debt or become
credit. Its `receipt` in the result has `approved_with_change` too. The report counts it as Received,
and gives it no `was` line:

    Date        Kind                 Id    Amount  Current  Arrears  Interest  Credit
    2026-03-20  expense (new order)  fees  300.00     0.00   300.00      0.00    0.00

A case is refused if a payment is marked. It's also refused if **a marked expense is dated before the
effective date's month,** since no earlier month may change, and the program won't choose a date that
the court didn't give. Enter it on the date from which the court credits it, which is the effective
date at the earliest.

## Warnings

Some cases are consistent, but may not say what the ruling does. Only a person who has the ruling can
tell, so the figures stay as they are, the command exits with 0, and the result lists `warnings`. The
report prints them under `Warnings`, straight after the two closing balances, each with what to check
or enter instead. They come in the order below, then by date, then by the child's name. In JSON, each
is its `kind` and its facts, as in this one from examples/warnings.json:

    {"kind": "child_left_out", "from": "2026-02-01", "child": "Ben"}

**`child_left_out`** has a new order's own date, `from`, and a `child` whom it doesn't cover. It's given
if that child is supported on any day when that order is in force in the new account, even after
`through`. Each such day counts, whatever the proration. So under `whole_month`, an order of March 10
gets the warning for a child whose support ends on March 20, though March is charged under the earlier
order. A new order replaces the whole of the old one, so `{"Ana": 200}` stops Ben's support too. For a
ruling about Ana alone, give Ben's amount again. A child who's named with 0 is covered.

**`ends_before_change`** has a `child` and their `support_ends`. It's given if the next day is on or
after the earliest new order's own date, and before the effective date. An end date changes both
accounts, so one that the ruling set would get past the limit on backdating. Keep the original date,
and enter the ruling as a new order. **A case doesn't say who set an end date, so this warning has limits:**
- It's also given for a date that the ruling never touched, as in examples/new_child.json. Then there's
  nothing to change.
- It isn't given if support stops before the earliest new order's date, even if the ruling set that.
- Nor is it given for any other end date that the ruling moved, earlier or later. That still changes
  the old account too, so the comparison and the checks may mislead.

**`old_order_replaced`** has the date, `from`, of an old order that's later than the earliest new order's
own date. It isn't given if a new order has the same date. From the effective date on, the new orders
replace every old one, so list one that the ruling left standing in `new_orders` too.

**`below_minimum`** is given once, if credit was used in any of the new account's months from the
effective date's month to `through`, and support less that credit is below the protected minimum. It has
the `first` and `last` such month, and the total `shortfall`. A month's is measured from the minimum, or
from its support if that's less. The balance counts it as paid, so check that every payment is listed,
and whether the ruling lets credit cover it.

## Calling the library

Add this folder to your project with `stet add DIR court/backdate`, choosing any scope for `court`.
`recalculate` takes a `Case`, built in code or read from JSON, and uses no files or clock.
backdate.stet lists the types of a case, its result and its refusals.

```stet
import json
import court/backdate { Case, recalculate }

pub fn print_differences(case_json: Str) {
  result = recalculate(json.decode_strict<Case>(case_json))
  for warning in result.warnings { Console.print("check: {json.encode(warning)}") }
  for row in result.months { Console.print("{row.month} {row.difference()}") }
  if result.schedule is :recovery(plan) {
    for each in plan.deductions { Console.print("pay {each.to_pay} in {each.month}") }
  }
}
```

## What's proved

The compiler proves these rules for every case. Those about one result are claims on `recalculate`, in
src/recalculation.stet, and those that compare two cases are in proved.stet. The lemmas in src/proofs/
are only steps toward them. `stet prove --thorough` checks the proofs, and
`stet test --thorough --scripts` runs the tests.

`recalculate` never panics or loops forever, so every case gets a result or a refusal. It refuses a case
as inconsistent exactly when its facts are ambiguous or contradictory in a way that this page or NOTES.md
gives, such as a repeated id, a faulty or missing `covers`, a marked payment, or a payment that the
opening balance already counts.

Whenever it returns a result, with an opening balance or without, all of this holds.

**The change**
- It takes effect on the first day that both the new orders and the local rules allow, and no later.
- The old account charges each month's support, to the cent, as the old orders alone set it. The new
  account keeps the old amount for each day before the effective date, even in that date's month, and
  uses the new orders from then on. Under `whole_month`, only the 1st counts.
- In every month before the one with the effective date, the two accounts are identical.
- Both run month by month to `through`. Without an opening balance they start empty, and no month with
  support is left out.

**Certified balances**
- An opening balance is counted exactly once. Both accounts open with it in the next month, each later
  month opens as the last one closed, and no payment or expense is from its month or before.
- Starting partway loses nothing. If a month's closing balance takes the place of the payments and
  expenses up to then, and that case gets a result too, every later month and the schedule are the same.
- Each of `certified_balances` gets one check, in month order, which holds the old account's closing
  balance for that month, or nothing owed if the statement starts later.
- Two cases that differ only in `certified_balances`, and both get a result, have the same months and
  schedule.

**Marked expenses**
- Each is counted exactly once, in full, in the new account, and is never in the old one.
- They never change the old account or a check. If the case gets a result without them too, it has the
  same old account, month for month, and the same checks.

**Whom an order covers**
- A child whom an order doesn't cover never changes what it charges, in either account or in the
  schedule, and even if the local rules have moved its date.
- Adding a child whom no old order covers changes no month's support in the old account, nor in a
  month before the effective date. That the balances then stay the same too is only tested.

**Payments and balances, in both accounts**
- Every payment and expense is applied exactly once, in full, in its own month, except that the old
  account leaves out the marked expenses. They're applied by date. On one day, payments come before
  expenses, each as they're listed.
- No debt is overpaid, and none is paid until those ahead of it in `priority` are cleared. Only what's
  left after all three becomes credit.
- Interest is a twelfth of the yearly rate, to the cent, on earlier months' unpaid arrears. A waiver
  caps the new account's interest at the old one's, in the months that it covers and no others.
- Credit covers what it can of a month's unpaid support, and the rest becomes arrears. Unpaid interest
  stays interest. No interest is charged in a month that opens in credit.
- Nobody holds a credit and a debt at once.
- Each net balance is the previous one, plus the support and interest charged, less what was received.

**The schedule**
- Each month's support is what the new account would charge for that month.
- A month with a deduction still pays at least the protected minimum, and no month has two. The minimum
  protects only the months after `through`. Up to then, credit can cover all of a month's support.
- Each month deducts the same share, unless the credit runs out or the minimum holds it back. While
  credit is left, no month with support above the minimum is passed over.
- That share is the credit divided by `recovery.months`, rounded up to a cent. It's higher only if each
  smaller share from there up would leave credit while some month still paid more than the minimum.
- Credit is reported as unrecovered only if no future month pays more than the protected minimum.
- The deductions and what's reported as unrecovered add up to the credit.
- Catching up starts in the month after `through`. Each month pays the installment, or what's owed if
  that's less, and has the interest and balance that the rules give. It stops when the debt is gone
  or the months run out.
- The installments add up to the debt and its later interest, less what's reported as remaining, and
  never overshoot.
- An installment that's worked out clears the debt in time, and no smaller one would. (A statement
  through December 9999 leaves no month to pay in.)

**Warnings**
- The result has each warning that's described above, with the right facts, and no other. All that's
  said here of the figures holds with warnings or without.

## Where the proofs stop

- They start at a `Case` and end at a `Recalculation`, so they don't cover JSON or the printed report.
- They don't say that a consistent case gets a result. It can still be refused for an amount that a
  `by_count` order lacks, or for a total above 10^15. That a missing amount is refused, and isn't
  charged as nothing, is only tested.
- They take the facts as given. A payment that's listed under two ids counts twice, and one with a
  mistyped year is applied in that year. An opening balance is taken to be right.
- Both accounts use the same children's dates, and the limit on backdating applies only to orders.
  **If the ruling ends a child's support early, give that as a new order, and keep the old
  `support_ends`.** Moving that date changes both accounts, even before the effective date, and
  `ends_before_change` warns of only some such dates.
- They show that the code follows the rules above, and not that those rules are the law anywhere.

## What's checked at run time

An amount is from 0 to 10^15, a priority names each debt once, there's at least one new order, and no
certified balance has both a credit and a debt. These are conditions on types, which are tested as a
case is read.

## What's only tested

Tests show these on examples or on generated cases, but nothing proves them.

- A consistent case gets a result, unless a `by_count` amount is missing or a total is too large, and
  then it's refused. Each refusal gives the right reason.
- A child whom an order doesn't cover never gets it refused for a missing amount.
- A case that gets a result still gets one when it starts partway, has certified balances to check, or
  loses its marked expenses. Starting partway is also tested without the old orders that had been
  replaced by then.
- A `by_count` order needs no amount up to the opening balance's month.
- A parent who follows the schedule gets a later statement with the balance that it promised.
- Less support never leaves the paying parent owing more, nor more support less, unless a marked expense
  makes up for it.
- Marked expenses lower the new balance by just their amount and the interest that they save.
- The warnings come in the order that's given above, and none is repeated.
- Recovering a credit needs no `by_count` amount after the month in which the even share would end.
- Each row's `difference()`, each check's `agrees()` and `gap()`, the JSON, the printed report and the
  exit codes are right.
- The command handles a history of 9,999 years and 240,000 payments, which takes about a second, and the
  same with a certified balance for every month. It also handles 120,000 expenses on one day, half of
  them marked, and 100,000 warnings.

As a check on the claims themselves, generated cases are compared with an independent day-by-day
model. They have up to three children and 24 months, or 36 from an opening balance, and every kind of
order, expense and local rule.
