#!/bin/sh
# Checks the real memory of a stage that follows another, whenever the first one ends.
. test/memory/common.sh

# The runs spend most of their time asleep.
at_once=10

run back_to_back $(seq 0 25 975)
exit $status
