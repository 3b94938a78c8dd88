#!/bin/sh
# Plays 10,000 joined albums and a long queue of requests, in an optimized build. The benchmark
# checks every track, and this checks that each playlist took less than 10 seconds.
set -e

program=tmp/joins-under-test
stet build bench/joins.stet -o "$program" > /dev/null
report=$("$program")
echo "$report"
for load in end front queue; do
  ms=$(echo "$report" | sed -n "s/^$load: .* \([0-9]*\) ms in all$/\1/p")
  test "$ms" -lt 10000
done
