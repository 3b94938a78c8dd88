#!/bin/sh
# Checks what large heaps keep, in an optimized build.
set -e

program=tmp/memory-under-test
stet build bench/memory.stet -o "$program" > /dev/null
"$program"
