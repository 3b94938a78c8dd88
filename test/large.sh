#!/bin/sh
# Plays millions of items, in an optimized build.
set -e

program=tmp/large-under-test
stet build bench/main.stet -o "$program" > /dev/null
"$program" 5000000
