#!/bin/sh
# Runs the built program on a whole country's postcodes, and on a very long overflow loop.
set -eu

expect_line() {
  grep -qxE -- "$1" out || { echo "expected a line that matches '$1'"; exit 1; }
}

check() {
  code=0
  "$PROGRAM" "$@" > out || code=$?
  [ "$code" = 1 ] || { echo "$*: expected exit code 1, but got $code"; exit 1; }
}

# There are 100,000 districts of 18 codes each. The last 1,000 districts have no rule.
awk 'BEGIN {
  for (i = 0; i < 100000; i++) print "chute C" i " overflow C" (i + 1) % 100000
  for (i = 0; i < 99000; i++) print "rule \"D" i " \" -> C" i
  for (i = 0; i < 50000; i++) print "rule X" i " -> C0"
}' > plan
awk 'BEGIN { for (i = 0; i < 100000; i++) for (j = 0; j < 18; j++) print "d" i " " j "aa" }' > codes

check plan codes --full C7,C8
expect_line 'D7 17AA +"D7 " +C7 \(full\) -> C8 \(full\) -> C9'
expect_line 'D77 0AA +"D77 " +C77'
expect_line 'Overflow loops \(1\):'
expect_line '  C0 -> C1 -> .* -> C99999 -> C0'
expect_line 'Codes with no rule \(18000\):'
expect_line 'Rules that never win \(50000\):'

# Every code has a forecast, and each chute has room for 17 of the 18 parcels that it's sent. So the
# extra ones ride all of the loop, or all of a chain that runs against the declared order.
awk '{ print $0 ",1" }' codes > forecast
sed 's/^chute.*/& capacity 17/' plan > loop
check loop codes --parcels forecast
expect_line 'C0 +18 +17 +17 \(fills\)'
expect_line 'C99999 +0 +17 +17 \(fills\)'
expect_line 'Parcels with nowhere to go \(100000\):'
expect_line '  1 for D99999 17AA: no rule'
expect_line '  82000 in the loop C0 -> C1 -> .* -> C99999 -> C0'

awk '$1 == "chute" { $4 = "C" NR - 2 } { print }' loop > chain
check chain codes --parcels forecast
expect_line 'C99999 +0 +0 +17'
expect_line "  99000 at C0: C-1 isn't a chute"

# None of the forecast's codes is served, as each has lost its last letter.
sed 's/a,/,/' forecast > mangled
check loop codes --parcels mangled
expect_line "Forecast codes that aren't served \(1800000\):"
expect_line '  1 for D99999 17A'
expect_line 'Parcels with nowhere to go \(100000\):'

# --only shows one district, and then 20,000 of them, and then every code.
check plan codes --only 'd7 ' --full C7,C8
expect_line 'D7 17AA   "D7 "   C7 \(full\) -> C8 \(full\) -> C9'
expect_line 'Showing 18 of 1800000 codes\.'
expect_line 'Codes with no rule \(18000\):'

eval "set -- $(awk 'BEGIN { for (i = 0; i < 100000; i += 5) printf "\"--only=d%d \" ", i }')"
check plan codes "$@"
expect_line 'Showing 360000 of 1800000 codes\.'

check loop codes --only d --parcels forecast
expect_line 'Showing 1800000 of 1800000 codes\.'
expect_line 'Parcels with nowhere to go \(100000\):'
