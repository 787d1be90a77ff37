#!/bin/sh
# A program that only uses one side can be released.
set -eu
. importers/project.sh

release worker < importers/worker.stet
echo '[3, -40, 0, 6]' | both_print
