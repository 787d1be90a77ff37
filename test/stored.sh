#!/bin/sh
# A program that stores the package's types can still be released, with no new `stet accept`. Its
# record of their layout, in importers/stored_layout/, was made with an earlier version of the
# package, and names the file that each type is in.
set -eu
. importers/project.sh

release stored importers/stored_layout < importers/stored.stet
both_print <<'END'
83162ca558e09682d85db5b5823a742bd30100504d010004020302008a407f004c4b9a0982d85dd68b823a742bd30100c049a304 true
END
