#!/bin/sh
# Checks the real memory that drawn stages take as they end.
. test/memory/common.sh

# The runs spend most of their time asleep.
at_once=6

run stage_ends $(seq 24)
exit $status
