#!/bin/sh
# Runs cases far larger than any real one through the built program, $PROGRAM.
set -eu

work=$(mktemp -d)
trap 'rm -rf "$work"' EXIT
cd "$work"

# Joins the lines of its input with commas, as the items of a JSON list.
join_items() {
  awk 'NR > 1 { printf "," } { print }'
}

# payments FIRST_YEAR LAST_YEAR AMOUNT [MONTHS]
# Prints two payments for each month of these years, in reverse order. MONTHS lists the month in
# which each of a year's twelve is paid, if that isn't its own.
payments() {
  awk -v first="$1" -v last="$2" -v amount="$3" -v months="${4:-1 2 3 4 5 6 7 8 9 10 11 12}" 'BEGIN {
    split(months, paid_in, " ")
    for (i = last * 24 - 1; i >= (first - 1) * 24; i--)
      printf "{\"id\": \"%d\", \"date\": \"%04d-%02d-15\", \"amount\": %s}\n",
        i, 1 + i / 24, paid_in[1 + i % 12], amount
  }' | join_items
}

# rules YEARLY_INTEREST_PERCENT PROTECTED_MINIMUM
# Prints local rules that let a schedule run to the end of the calendar.
rules() {
  cat <<END
{
  "backdating": "unlimited",
  "proration": "by_day",
  "priority": ["current", "interest", "arrears"],
  "yearly_interest_percent": $1,
  "catch_up": {"months": 1000000},
  "recovery": {"months": 1000000, "protected_minimum": $2}
}
END
}

# changed_to AMOUNT YEARS_PAID THROUGH YEARLY_INTEREST_PERCENT
# Prints a case in which 400 a month is due and paid from the year 1, and is changed from the year 2.
changed_to() {
  cat <<END
{
  "children": [{"name": "Ana", "support_ends": "9999-12-31"}],
  "old_orders": [{"from": "0001-01-01", "monthly": {"undivided": 400}}],
  "new_orders": [{"from": "0002-01-01", "monthly": {"undivided": $1}}],
  "filed": "0002-01-01",
  "payments": [$(payments 1 "$2" 200)],
  "through": "$3",
  "rules": $(rules "$4" 100)
}
END
}

# The whole calendar, with 239,976 payments in reverse order. 9,998 years were overpaid by 1,200.
changed_to 300 9999 9999-12 6 | "$PROGRAM" > out
grep -qF "New order: a credit of 11,997,600.00" out
[ "$(grep -c '15  payment ' out)" = 239976 ]

# A cent a month would leave 0.36 of this credit when the calendar ends, so it's raised to two.
changed_to 300 2 0002-12 6 | "$PROGRAM" > out
tail -n 1 out | grep -qE '^5002-12 +300.00 +0.02 +299.98 +0.00$'

# The longest schedules, which run to the end of the calendar.
changed_to 100.01 2 0002-12 6 | "$PROGRAM" > out
tail -n 2 out | grep -qE '^9999-12 +100.01 +0.01 +100.00 +2,400.24$'
tail -n 1 out | grep -qF "2,400.24 can't be recovered"

changed_to 100000 2 0002-12 0 | "$PROGRAM" --json > out
grep -qF '"remaining":{"arrears":0.00,"interest":0.00,"credit":0.00}' out

# Ben's support lasts for the whole calendar, but the orders cover only Ana, whose support ends in
# 4999. So 4,998 years were overpaid by 1,200, and the 5,000 after them by 4,800.
"$PROGRAM" > out <<END
{
  "children": [
    {"name": "Ana", "support_ends": "4999-12-31"},
    {"name": "Ben", "support_ends": "9999-12-31"}
  ],
  "old_orders": [{"from": "0001-01-01", "monthly": {"undivided": 400}, "covers": ["Ana"]}],
  "new_orders": [{"from": "0002-01-01", "monthly": {"undivided": 300}, "covers": ["Ana"]}],
  "filed": "0002-01-01",
  "payments": [$(payments 1 9999 200)],
  "through": "9999-12",
  "rules": $(rules 6 100)
}
END
grep -qF "New order: a credit of 29,997,600.00" out

# Prints a certified balance for each of the 119,976 months after the year 1, in reverse order. The
# arrears are 100 in each January, and rise to 1,200 in each December.
certified_balances() {
  awk 'BEGIN {
    for (i = 9999 * 12 - 1; i >= 12; i--)
      printf "{\"month\": \"%04d-%02d\", \"arrears\": %d}\n", 1 + i / 12, 1 + i % 12, 100 * (1 + i % 12)
  }' | join_items
}

# The old order is paid in full, so its opening debt stands, and only the Decembers get it right.
"$PROGRAM" > out <<END
{
  "children": [{"name": "Ana", "support_ends": "9999-12-31"}],
  "old_orders": [{"from": "0001-01-01", "monthly": {"undivided": 400}}],
  "new_orders": [{"from": "0002-01-01", "monthly": {"undivided": 300}}],
  "filed": "0002-01-01",
  "opening_balance": {"month": "0001-12", "arrears": 1200},
  "payments": [$(payments 2 9999 200)],
  "certified_balances": [$(certified_balances)],
  "through": "9999-12",
  "rules": $(rules 0 100)
}
END
grep -qF "New order: a credit of 11,996,400.00" out
[ "$(grep -c -- '-12: agrees' out)" = 9998 ]
[ "$(grep -c ': differs by -' out)" = 109978 ]

# Prints 120,000 expenses of 1 on one day, of which every other one is marked.
expenses() {
  awk 'BEGIN {
    for (i = 119999; i >= 0; i--)
      printf "{\"id\": \"e%d\", \"date\": \"0002-12-20\", \"amount\": 1, \"approved_with_change\": %s}\n",
        i, (i % 2 ? "true" : "false")
  }' | join_items
}

# The new account has every expense, on top of the 1,200 that was overpaid. Both put each unmarked
# one to credit, so only the 12 payments that complete a month of the year 2 get a `was` line.
"$PROGRAM" > out <<END
{
  "children": [{"name": "Ana", "support_ends": "9999-12-31"}],
  "old_orders": [{"from": "0001-01-01", "monthly": {"undivided": 400}}],
  "new_orders": [{"from": "0002-01-01", "monthly": {"undivided": 300}}],
  "filed": "0002-01-01",
  "payments": [$(payments 1 2 200)],
  "direct_expenses": [$(expenses)],
  "through": "0002-12",
  "rules": $(rules 6 100)
}
END
grep -qF "Old order: a credit of 60,000.00" out
grep -qF "New order: a credit of 121,200.00" out
[ "$(grep -cF 'expense (new order)' out)" = 60000 ]
[ "$(grep -c ' was ' out)" = 12 ]

# orders_for_ana DAY
# Prints an order for Ana alone on this day of each of 50,000 months from the year 3, in reverse order.
orders_for_ana() {
  awk -v day="$1" 'BEGIN {
    for (i = 49999; i >= 0; i--)
      printf "{\"from\": \"%04d-%02d-%s\", \"monthly\": {\"per_child\": {\"Ana\": 400}}}\n",
        3 + i / 12, 1 + i % 12, day
  }' | join_items
}

# After the statement, 50,000 old orders are replaced, and 50,000 new ones each leave out Ben.
"$PROGRAM" > out <<END
{
  "children": [
    {"name": "Ana", "support_ends": "9999-12-31"},
    {"name": "Ben", "support_ends": "9999-12-31"}
  ],
  "old_orders": [{"from": "0001-01-01", "monthly": {"undivided": 400}}, $(orders_for_ana 10)],
  "new_orders": [{"from": "0002-01-01", "monthly": {"undivided": 400}}, $(orders_for_ana 20)],
  "filed": "0002-01-01",
  "payments": [$(payments 1 2 200)],
  "through": "0002-12",
  "rules": $(rules 6 100)
}
END
[ "$(grep -c 'the new orders replace it' out)" = 50000 ]
[ "$(grep -c 'leaves out Ben' out)" = 50000 ]

# The credit from the year 2 covers a cent a month to the end of the calendar.
changed_to 0.01 2 9999-12 6 | "$PROGRAM" > out
grep -qF "is 0003-01, and the last is 9999-12. The total shortfall is 1,199.64." out

# Support and the minimum are both 10^14, and each February and April is paid ahead, in January.
"$PROGRAM" > out <<END
{
  "children": [{"name": "Ana", "support_ends": "9999-12-31"}],
  "old_orders": [{"from": "0001-01-01", "monthly": {"undivided": 100000000000000}}],
  "new_orders": [{"from": "0002-01-01", "monthly": {"undivided": 100000000000000}}],
  "filed": "0002-01-01",
  "payments": [$(payments 1 9999 50000000000000 "1 1 3 1 5 6 7 8 9 10 11 12")],
  "through": "9999-12",
  "rules": $(rules 0 100000000000000)
}
END
grep -qF "is 0002-02, and the last is 9999-04. The total shortfall is too large to show." out
