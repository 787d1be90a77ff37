#!/bin/sh
# A program that relies on the package's claims can be released. Its release proves them again,
# without proofs/found/, and takes less for granted than `stet prove` does here. That takes about two
# minutes, so the gate doesn't run this. Run it from the package's folder after changing a proof.
set -eu
. importers/project.sh

# The line is added here, since inside this project it would cover the package's own code too.
{ echo 'must only panic explicitly'; cat importers/claims.stet; } > "$scratch/claims.stet"
release claims < "$scratch/claims.stet"
both_print <<'END'
sent 16 bytes
held -40
sender_behind, in_step
heard in_step
delivered [0, -960, 0, 64], held [3, -40, 0, 6]
average [0, -137, 0, 9], left [0, -1, 0, 1]
END
