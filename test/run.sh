#!/bin/sh
# Tests the output and exit codes of the built program, $PROGRAM.
set -eu

project=$(cd "$(dirname "$0")/.." && pwd)
examples=$project/examples
work=$(mktemp -d)
trap 'rm -rf "$work"' EXIT
cd "$work"

# Runs a command, saves what it prints in the files out and err, and checks its exit code.
expect_exit() {
  expected_code=$1
  shift
  code=0
  "$@" > out 2> err || code=$?
  if [ "$code" != "$expected_code" ]; then
    echo "$*: expected exit code $expected_code, but got $code: $(cat err)"
    exit 1
  fi
}

expect_text() {
  grep -qF -- "$2" "$1" || { echo "expected '$2' in $1, but got: $(cat "$1")"; exit 1; }
}

for name in decrease increase new_child opening_balance certified_balances approved_with_change \
  warnings; do
  expect_exit 0 "$PROGRAM" "$examples/$name.json"
  diff "$examples/$name.txt" out
done

# Prints the lines of README.md that are between these two.
readme_between() {
  awk -v first="$1" -v last="$2" '$0 == last { on = 0 } on; $0 == first { on = 1 }' "$project/README.md"
}

# The first case in README.md prints what's shown there.
readme_between "tmp/main <<'END'" END > first.json
expect_exit 0 "$PROGRAM" < first.json
readme_between '```text' '```' | diff - out

expect_exit 0 "$PROGRAM" --json "$examples/decrease.json"
expect_text out '"credit":745.25'

expect_exit 2 "$PROGRAM" missing
expect_text err 'no such file or folder'

expect_exit 2 "$PROGRAM" --jsno
expect_text err 'unknown option'

# Output that's lost is reported, here because standard output is open only for reading.
expect_exit 3 sh -c '"$0" "$1" 1< "$1"' "$PROGRAM" "$examples/decrease.json"
expect_text err 'the output is incomplete'

expect_exit 0 "$PROGRAM" --help
expect_text out usage
