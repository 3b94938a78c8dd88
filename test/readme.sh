#!/bin/sh
# Runs each example in README.md as a user's program, and compares it with the text that follows it.
set -e

package=$PWD
project=$(mktemp -d)
trap 'rm -rf "$project"' EXIT
cd "$project"
cp "$package/package.stet" .
stet add "$package" radio/lazyheap > /dev/null

awk '
  /^```stet$/ { file = "example" ++count ".stet"; next }
  /^```text$/ { file = "example" count ".txt"; next }
  /^```$/ { file = "" }
  file { print > file }
' "$package/README.md"

for example in example*.stet; do
  stet run "$example" > printed.txt
  diff "${example%.stet}.txt" printed.txt
done
