#!/bin/sh
# Zero or fewer workers is refused, by a release as well as by an ordinary build.
set -eu
. importers/project.sh

release average < importers/average.stet
echo 'average [2, -1, 0], left [0, -3, 3]' | both_print 4

for program in tmp/main out/main; do
  for workers in 0 -1 -9223372036854775808; do
    if "$project/$program" $workers 2> "$scratch/error"; then
      echo "$program took an average for $workers workers" >&2
      exit 1
    fi

    grep -q "doesn't meet the function's .require. clause" "$scratch/error"
  done
done
