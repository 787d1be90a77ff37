#!/bin/sh
# Runs each example in README.md, and compares what it prints with the text that's shown under it.
set -eu
mkdir -p tmp
trap 'rm -f tmp/readme.stet tmp/readme.txt' EXIT

# Prints the nth block that's in a language.
block() {
  awk -v start="\`\`\`$1" -v n="$2" '/^```/ { on = ($0 == start && ++seen == n); next } on' README.md
}

for n in $(seq "$(grep -c '^```stet' README.md)"); do
  block stet "$n" | sed 's|local/sparse|sparse|' > tmp/readme.stet
  stet run tmp/readme.stet > tmp/readme.txt
  block text "$n" | diff - tmp/readme.txt
done
