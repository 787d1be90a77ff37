#!/bin/sh
# A copy of a Sender would reuse its ids, and a copy of a Receiver could give a second verdict. No
# claim can say so, so this checks that a program which makes one doesn't compile.
set -eu
mkdir -p tmp
trap 'rm -f tmp/copies.stet' EXIT

# Checks a program that makes a value, gives it a second name, and then makes some calls.
check() {
  printf 'import sparse\n\nfn main() {\n  var first = %s, second = first\n  %s\n}\n' "$1" "$2" \
    > tmp/copies.stet
  stet check tmp/copies.stet 2>&1
}

moves_but_never_copies() {
  check "$1" "_ = second.$2"
  if ! check "$1" "_ = first.$2; _ = second.$2" | grep -q use-after-move; then
    echo "$1 can be copied" >&2
    exit 1
  fi
}

moves_but_never_copies 'sparse.Sender(1, 1)' 'send(46)'
moves_but_never_copies 'sparse.Receiver(1)' 'take_total()'
