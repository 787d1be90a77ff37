#!/bin/sh
# A program that only uses one side can be released.
set -eu
. test/importers/project.sh

release worker < test/importers/worker.stet
echo '[3, -40, 0, 6]' | both_print
