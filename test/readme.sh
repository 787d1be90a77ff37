#!/bin/sh
# Builds and releases each example in README.md as a user would, and compares what it prints with
# the text that's shown under it.
set -eu
. importers/project.sh

# Writes the nth block that's in a language to a file of that name.
extract() {
  awk -v start="\`\`\`$1" -v n="$2" '/^```/ { on = ($0 == start && ++seen == n); next } on' \
    README.md > "$scratch/$1"
}

for n in $(seq "$(grep -c '^```stet' README.md)"); do
  extract stet "$n"
  extract text "$n"
  release "example_$n" < "$scratch/stet"
  both_print < "$scratch/text"
done
