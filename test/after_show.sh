#!/bin/sh
# Takes three looks after a show of a million tracks, in an optimized build.
set -e

program=tmp/after_show-under-test
stet build bench/after_show.stet -o "$program" > /dev/null
"$program"
