#!/bin/sh
# The short example of a restart can be released, and recovers both sides.
set -eu
. importers/project.sh

release restart < demo/restart.stet
both_print <<'END'
in_step: delivered [0, 0, 0, 0], held [0, 0, 0, 0]
in_step: delivered [0, -960, 0, 64], held [3, -40, 0, 6]
END
