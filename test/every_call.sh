#!/bin/sh
# A program that makes every call can be released, and gives the answers of its ordinary build.
set -eu
. test/importers/project.sh

release every_call < test/importers/every_call.stet
for sizes in '4 4 46' '200000 16 1400'; do
  "$project/tmp/main" $sizes > "$scratch/ordinary"
  grep -q '^delivered' "$scratch/ordinary"
  both_print $sizes < "$scratch/ordinary"
done
