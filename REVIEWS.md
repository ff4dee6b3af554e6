# Reviews

## 2027-01-09, of commit 596d2e1

**No bug found.**

### What was tried
- 10,000 random cases against a separate day-by-day model, comparing the report's figures line by
  line and the JSON's final balances. They mixed every kind of order and local rule with `covers`,
  same-day receipts, month ends, opening and certified balances, waivers and marked expenses. All agreed.
- About 90 odd inputs: fractions of a cent, exponents, the limits of each number, impossible dates,
  repeated, misspelled and null fields, a file cut short or doubled, bad UTF-8, and ids with control
  characters. Each was read correctly or refused with exit 1.
- A link, a folder, a full disk, and the program piped into itself. Each had the right exit code.
- README's sample from another project, and cases and results written to JSON and read back.
- Size: test/large.sh, and 240 orders for 12 children with no end to catching up (1.4 s).

### Gaps for the owner to decide
These follow the documented rules, so they aren't bugs, but each could hurt a parent. Worst first.

Each changes this case: Ana is supported until 2033-06-30. The old order is 600 from 2026-01-01, and
the new one 400 from 2026-03-01, both `undivided`. It was filed on 2026-03-01, with 0 months of
backdating. 600 is paid on the 5th of each month from January to June, and `through` is 2026-06.
Proration is by day, the priority is current, arrears, interest, the rate is 12%, and the protected
minimum is 150. As it stands, it ends with a credit of 800.

1. **A ruling that moves a child's end date gets past the limit on backdating.** Say it ends support
   after January, on a filing of 2026-05-01. With a new order of 0 from 2026-02-01, the credit is
   1,200, for May and June. If the user also sets `support_ends` to 2026-01-31, as the ruling says,
   February to April drop to 0 in both accounts, and the credit is 3,000. The report still says that
   the change takes effect on 2026-05-01. README.md now warns of this. Should a case be able to give
   a child's dates before and after the ruling?
2. **A child who's left out of an order goes unremarked.** Add Ben, and make the old order `per_child`,
   300 each. A new one of `{"Ana": 200}`, from a ruling about Ana alone, ends Ben's support too. The
   credit is 1,600, where naming Ben at 300 gives 400. Should the report say whom an order leaves out?
3. **So does a child who's wrongly taken in.** End Ana's support on 2026-04-30, and add Ben, whom the
   court added later, with no `support_starts`. The old order goes on charging 600 for him, and the old
   account ends at 0. With `"covers": ["Ana"]` it ends with a credit of 1,200.
4. **Missing or mistyped history is taken as fact.** Date the old order 2018-03-01, with no opening
   balance, and 85,190 is owed. List June's payment again under another id, and the credit is 1,400.
   Make the only payment 2,800 in June, and 54 of interest is owed, but none if its year is typed as
   2025, before any order. Should such cases get a warning?
5. **The protected minimum lapses once a month is in the statement.** The schedule asks for 150 in July
   and in August. If nothing is paid and `through` becomes 2026-08, the credit covers both months in
   full and nothing is owed, so the 300 never becomes arrears. Should it?
6. **A marked expense from before the effective date's month is refused,** as NOTES.md's open question
   says. That includes one dated 2026-03-20, after the order's own date, if the filing is on 2026-04-01.
   The user can then only drop it, change its date or unmark it, and each changes some balance.
7. **Marking an expense can add interest under a waiver.** Make the new order 900, waive extra interest
   through June, and replace March's payment with an expense of 600 on the 20th. The new account's
   interest is 0 if it's unmarked, and 15 if it's marked, since the old account's interest is the cap.

## 2027-01-09, a second review, of commit 7496f40

**No bug found.** This one looked where the first didn't.

### What was tried
- 3,000 random cases of up to 25 years and seven children, across 1900, 2000 and 2100, with amounts
  from a cent to 10^9. The report's tables matched the JSON, and the release build printed the same
  report. Shuffling the children and orders changed nothing, nor did starting partway. Following a
  schedule, in split payments on any days, gave the promised balance. A larger payment or a waiver
  never hurt. An earlier payment did once, by 3.38 at 36%, because `priority` sent part of it to interest.
- About 100 other spellings of a case, such as `{"unlimited": false}`, two kinds of amount in one order,
  a child named twice in `per_child`, quoted amounts, dates with times, a byte-order mark and UTF-16.
  Each was read correctly or refused with exit 1.
- Names and ids in other scripts, odd options, and closed input and output.
- A caller that edits a case into a negative amount, a repeated priority, negative months or no new
  order. It panics at its own line, before any wrong answer.
- Schedules of 2^63 - 1 months, and an order mistyped as the year 0026. Each took under a second.

### More gaps for the owner to decide
None breaks a documented rule, but each could hurt a parent. Worst first. Each changes the first
review's case, which ends with a credit of 800.

8. **"Can't be recovered" is said of credit that could be.** End Ana's support on 2026-10-31, and set
   `recovery.months` to 24. Four months each deduct 33.34, and the report says "666.64 can't be recovered
   from future support". With `months` at 4, all 800 comes back, and no month pays under 200. Should
   the credit be spread over the months that are left, or the report say that `months` held it back?
9. **A later old order is dropped without a word.** Add an old order of 900 from 2026-05-01, which the
   ruling left standing. The new account charges 400 for good, and has a credit of 800. With that order
   repeated in `new_orders`, 200 is owed. Should the report name the old orders that it replaces?
10. **Each new statement starts the schedule's term again.** With `recovery.months` at 4, the schedule
    deducts 200 a month to October. Run the case again each month and pay as it says, and it deducts
    200, 150, 112.50 and 84.38, which leaves 253.12. A new order of 900 with `catch_up.months` at 4
    likewise leaves 392.95 owed in October. Should a case be able to give a schedule's last month?
11. **An opening balance with no order in force is accepted.** Give one of 1,000 in arrears for 2025-12,
    and 240 is owed. Empty `old_orders` too, as if the balance replaced them, and there's a credit of
    996. README.md says to keep them, but the program gives no warning.
12. **A Hebrew or Arabic id can put a payment's figures under the wrong headings.** Give March's payment
    the id `שכר`. The text and the JSON are right, but a viewer that lays out right-to-left text reverses
    the rest of that line. Through FriBidi, it reads `200.00 0.00 0.00 400.00 600.00` from left to right,
    for `600.00 400.00 0.00 0.00 200.00`. Adding a direction mark to the id doesn't help.
13. **A payment that's a day early is treated as an overpayment.** Set `recovery.months` to 12, and pay
    July's 400 on 2026-06-30. The schedule still asks for 300 in July, against 333.33 without it.
14. **Under `whole_month`, a day can cost a month.** Date the old order 2026-01-02, and January is free,
    so the credit is 1,400. Or file on 2026-03-02, and the report says that the change takes effect that
    day, but March is charged 600 and the credit is 600. Should it give the first month that changes?
