# Reviews

## 2027-01-09, of commit 596d2e1

**No bug found.**

### What was tried
- 10,000 random cases against a separate day-by-day model, comparing the report's figures line by
  line and the JSON's final balances. They mixed every kind of order and local rule with `covers`,
  same-day receipts, month ends, opening and certified balances, waivers and marked expenses. All agreed.
- About 90 odd inputs: fractions of a cent, exponents, the limits of each number, impossible dates,
  repeated, misspelled and null fields, a file cut short or doubled, bad UTF-8, and ids with control
  characters. Each was read correctly or refused with exit 1.
- A link, a folder, a full disk, and the program piped into itself. Each had the right exit code.
- README's sample from another project, and cases and results written to JSON and read back.
- Size: test/large.sh, and 240 orders for 12 children with no end to catching up (1.4 s).

### Gaps for the owner to decide
These follow the documented rules, so they aren't bugs, but each could hurt a parent. Worst first.

Each changes this case: Ana is supported until 2033-06-30. The old order is 600 from 2026-01-01, and
the new one 400 from 2026-03-01, both `undivided`. It was filed on 2026-03-01, with 0 months of
backdating. 600 is paid on the 5th of each month from January to June, and `through` is 2026-06.
Proration is by day, the priority is current, arrears, interest, the rate is 12%, and the protected
minimum is 150. As it stands, it ends with a credit of 800.

1. **A ruling that moves a child's end date gets past the limit on backdating.** Say it ends support
   after January, on a filing of 2026-05-01. With a new order of 0 from 2026-02-01, the credit is
   1,200, for May and June. If the user also sets `support_ends` to 2026-01-31, as the ruling says,
   February to April drop to 0 in both accounts, and the credit is 3,000. The report still says that
   the change takes effect on 2026-05-01. README.md now warns of this. Should a case be able to give
   a child's dates before and after the ruling?
2. **A child who's left out of an order goes unremarked.** Add Ben, and make the old order `per_child`,
   300 each. A new one of `{"Ana": 200}`, from a ruling about Ana alone, ends Ben's support too. The
   credit is 1,600, where naming Ben at 300 gives 400. Should the report say whom an order leaves out?
3. **So does a child who's wrongly taken in.** End Ana's support on 2026-04-30, and add Ben, whom the
   court added later, with no `support_starts`. The old order goes on charging 600 for him, and the old
   account ends at 0. With `"covers": ["Ana"]` it ends with a credit of 1,200.
4. **Missing or mistyped history is taken as fact.** Date the old order 2018-03-01, with no opening
   balance, and 85,190 is owed. List June's payment again under another id, and the credit is 1,400.
   Make the only payment 2,800 in June, and 54 of interest is owed, but none if its year is typed as
   2025, before any order. Should such cases get a warning?
5. **The protected minimum lapses once a month is in the statement.** The schedule asks for 150 in July
   and in August. If nothing is paid and `through` becomes 2026-08, the credit covers both months in
   full and nothing is owed, so the 300 never becomes arrears. Should it?
6. **A marked expense from before the effective date's month is refused,** as NOTES.md's open question
   says. That includes one dated 2026-03-20, after the order's own date, if the filing is on 2026-04-01.
   The user can then only drop it, change its date or unmark it, and each changes some balance.
7. **Marking an expense can add interest under a waiver.** Make the new order 900, waive extra interest
   through June, and replace March's payment with an expense of 600 on the 20th. The new account's
   interest is 0 if it's unmarked, and 15 if it's marked, since the old account's interest is the cap.
