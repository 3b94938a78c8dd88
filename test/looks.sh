#!/bin/sh
# Takes 100,000 looks at ten items, and one at a million, in an optimized build. The benchmark checks
# every look, and this checks that each heap took less than 10 seconds. After a show of a million
# tracks, each look but the first has to take less than a millisecond.
set -e

program=tmp/looks-under-test
stet build bench/looks.stet -o "$program" > /dev/null
report=$("$program")
echo "$report"
for load in front waiting looped; do
  ms=$(echo "$report" | sed -n "s/^$load: .* \([0-9]*\) ms in all$/\1/p")
  test "$ms" -lt 10000
done

for look in second third; do
  us=$(echo "$report" | sed -n "s/^$look: \([0-9]*\) us .*$/\1/p")
  test "$us" -lt 1000
done
