#!/bin/sh
# Plays 10,000 joined albums and a long queue of requests, in an optimized build.
set -e

program=tmp/joins-under-test
stet build bench/joins.stet -o "$program" > /dev/null
"$program"
