#!/bin/sh
# Checks the real memory that drawn stages take as they start.
. test/memory/common.sh

# The runs spend most of their time asleep.
at_once=4

run stage_starts $(seq 18)
exit $status
