#!/bin/sh
# Runs cases far larger than any real one through the built program, $PROGRAM.
set -eu

work=$(mktemp -d)
trap 'rm -rf "$work"' EXIT
cd "$work"

# Prints a case that starts in the year 1. Its arguments are the new monthly amount, the number of
# years paid at the old amount of 400, the statement's last month and the yearly interest.
make_case() {
  awk -v amount="$1" -v years="$2" -v through="$3" -v percent="$4" 'BEGIN {
    print "{\"children\": [{\"name\": \"Ana\", \"support_ends\": \"9999-12-31\"}],"
    print "\"old_orders\": [{\"from\": \"0001-01-01\", \"monthly\": {\"undivided\": 400}}],"
    print "\"new_orders\": [{\"from\": \"0002-01-01\", \"monthly\": {\"undivided\": " amount "}}],"
    print "\"filed\": \"0002-01-01\", \"through\": \"" through "\", \"payments\": ["
    for (i = years * 24 - 1; i >= 0; i--)
      printf "{\"id\": \"%d\", \"date\": \"%04d-%02d-15\", \"amount\": 200}%s\n",
        i, 1 + i / 24, 1 + i % 12, (i ? "," : "")
    print "], \"rules\": {\"backdating\": \"unlimited\", \"proration\": \"by_day\","
    print "\"priority\": [\"current\", \"interest\", \"arrears\"],"
    print "\"yearly_interest_percent\": " percent ", \"catch_up\": {\"months\": 1000000},"
    print "\"recovery\": {\"months\": 1000000, \"protected_minimum\": 100}}}"
  }'
}

# The whole calendar, with 239,976 payments in reverse order. 9,998 years were overpaid by 1,200.
make_case 300 9999 9999-12 6 | "$PROGRAM" > out
grep -qF "New order: a credit of 11,997,600.00" out
[ "$(grep -c '15  payment ' out)" = 239976 ]

# A cent a month would leave 0.36 of this credit when the calendar ends, so it's raised to two.
make_case 300 2 0002-12 6 | "$PROGRAM" > out
tail -n 1 out | grep -qE '^5002-12 +300.00 +0.02 +299.98 +0.00$'

# The longest schedules, which run to the end of the calendar.
make_case 100.01 2 0002-12 6 | "$PROGRAM" > out
tail -n 2 out | grep -qE '^9999-12 +100.01 +0.01 +100.00 +2,400.24$'
tail -n 1 out | grep -qF "2,400.24 can't be recovered"

make_case 100000 2 0002-12 0 | "$PROGRAM" --json > out
grep -qF '"remaining":{"arrears":0.00,"interest":0.00,"credit":0.00}' out

# Ben's support lasts for the whole calendar, but the orders cover only Ana, whose support ends in
# 4999. So 4,998 years were overpaid by 1,200, and the 5,000 after them by 4,800.
make_case 300 9999 9999-12 6 | sed \
  -e 's/"support_ends": "9999-12-31"/"support_ends": "4999-12-31"}, {"name": "Ben", &/' \
  -e 's/"monthly"/"covers": ["Ana"], &/' | "$PROGRAM" > out
grep -qF "New order: a credit of 29,997,600.00" out

# An opening debt of 1,200 at the end of the year 1, and a certified balance for each of the 119,976
# later months, in reverse order. The old order is paid in full, so its debt stands at 1,200, which
# only the Decembers get right.
awk 'BEGIN {
  print "{\"opening_balance\": {\"month\": \"0001-12\", \"arrears\": 1200},"
  print "\"certified_balances\": ["
  for (i = 9999 * 12 - 1; i >= 12; i--)
    printf "{\"month\": \"%04d-%02d\", \"arrears\": %d}%s\n",
      1 + i / 12, 1 + i % 12, 100 * (1 + i % 12), (i > 12 ? "," : "],")
}' > certified.json
make_case 300 9999 9999-12 0 \
  | sed -e '1s/{//' -e '/"date": "0001-/d' -e '/"id": "24"/s/,$//' >> certified.json
"$PROGRAM" certified.json > out
grep -qF "New order: a credit of 11,996,400.00" out
[ "$(grep -c -- '-12: agrees' out)" = 9998 ]
[ "$(grep -c ': differs by -' out)" = 109978 ]

# 120,000 expenses of 1 on one day, of which every other one is marked. The new account has them all,
# on top of the 1,200 that was overpaid. Both put each unmarked one to credit, so only the 12 payments
# that complete a month of the year 2 get a `was` line.
awk 'BEGIN {
  print "{\"direct_expenses\": ["
  for (i = 119999; i >= 0; i--)
    printf "{\"id\": \"e%d\", \"date\": \"0002-12-20\", \"amount\": 1, %s%s}%s\n",
      i, "\"approved_with_change\": ", (i % 2 ? "true" : "false"), (i ? "," : "],")
}' > marked.json
make_case 300 2 0002-12 6 | sed '1s/{//' >> marked.json
"$PROGRAM" marked.json > out
grep -qF "Old order: a credit of 60,000.00" out
grep -qF "New order: a credit of 121,200.00" out
[ "$(grep -cF 'expense (new order)' out)" = 60000 ]
[ "$(grep -c ' was ' out)" = 12 ]

# After the statement, 50,000 old orders are replaced, and 50,000 new ones each leave out Ben.
later_orders() {
  awk -v day="$1" 'BEGIN {
    for (i = 49999; i >= 0; i--)
      printf ", {\"from\": \"%04d-%02d-%s\", \"monthly\": {\"per_child\": {\"Ana\": 400}}}\n",
        3 + i / 12, 1 + i % 12, day
    print "],"
  }'
}
later_orders 10 > old.json
later_orders 20 > new.json
make_case 400 2 0002-12 6 | sed \
  -e 's/"support_ends": "9999-12-31"/&}, {"name": "Ben", &/' \
  -e '2,3s/],$//' -e '2r old.json' -e '3r new.json' | "$PROGRAM" > out
[ "$(grep -c 'the new orders replace it' out)" = 50000 ]
[ "$(grep -c 'leaves out Ben' out)" = 50000 ]

# The credit from the year 2 covers a cent a month to the end of the calendar.
make_case 0.01 2 9999-12 6 | "$PROGRAM" > out
grep -qF "is 0003-01, and the last is 9999-12. The total shortfall is 1,199.64." out

# Support and the minimum are both 10^14, and each February and April is paid ahead, in January.
make_case 400 9999 9999-12 0 | sed -E \
  -e 's/"date": "([0-9]{4})-0[24]-15"/"date": "\1-01-15"/' \
  -e 's/: (400|100)\}/: 100000000000000}/' -e 's/: 200\}/: 50000000000000}/' | "$PROGRAM" > out
grep -qF "is 0002-02, and the last is 9999-04. The total shortfall is too large to show." out
