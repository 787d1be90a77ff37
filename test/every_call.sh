#!/bin/sh
# A program that makes every call can be released, and gives the answers of its ordinary build.
# Its release has none of the package's claims to prove, so nor has that of a program that makes
# fewer calls. If it has some, look for a `pub` function with a `proved require`.
set -eu
. importers/project.sh

calls=$(sed -n '/^## Calls/,/^## Restarts/p' README.md | grep '^|' | grep -o '[A-Za-z]*\.[a-z_]*(')
for call in $calls; do
  grep -qF "$call" importers/every_call.stet || { echo "nothing calls $call)" >&2; exit 1; }
done

release every_call < importers/every_call.stet
if ! grep -q '^claims: [0-9]*, not proved here' "$project/out/main.report"; then
  echo "a user's release has to prove some of the package's claims" >&2
  exit 1
fi

for sizes in '4 4 46' '200000 16 1400'; do
  "$project/tmp/main" $sizes > "$scratch/ordinary"
  grep -q '^delivered' "$scratch/ordinary"
  both_print $sizes < "$scratch/ordinary"
done
