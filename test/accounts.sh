#!/bin/sh
# Takes accounts of a million items under 100,000 names, in an optimized build. The benchmark checks
# every line, and this checks that each heap took less than 10 seconds.
set -e

program=tmp/accounts-under-test
stet build bench/accounts.stet -o "$program" > /dev/null
report=$("$program")
echo "$report"
for load in crowd queue ring nest; do
  ms=$(echo "$report" | sed -n "s/^$load: .* \([0-9]*\) ms in all$/\1/p")
  test "$ms" -lt 10000
done

"$program" rename
