#!/bin/sh
# Takes accounts of a million items under 100,000 names, in an optimized build.
set -e

program=tmp/accounts-under-test
stet build bench/accounts.stet -o "$program" > /dev/null
"$program"
"$program" rename
