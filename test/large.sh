#!/bin/sh
# Plays millions of items through an optimized build. The benchmark checks each item, and this checks
# that the live heap stayed as small as it is for a short playlist.
set -e

program=tmp/bench-under-test
stet build bench/main.stet -o "$program" > /dev/null
report=$("$program" 5000000)
echo "$report"
for load in marathon alternation pipeline chain; do
  peak=$(echo "$report" | sed -n "s/^$load: .* peak of \([0-9]*\) live cells$/\1/p")
  test "$peak" -le 16
done
