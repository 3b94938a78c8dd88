#!/bin/sh
# Takes 100,000 looks at ten items, and one at a million, in an optimized build.
set -e

program=tmp/looks-under-test
stet build bench/looks.stet -o "$program" > /dev/null
"$program"
