#!/bin/sh
# Checks the real memory that jobs take.
. test/memory/common.sh

run cases 1 2 3 4 5 6 7 8 9 10 11
run small_pages 256 16384
run reuse 700 65536
run drawn $(seq 16) 63 104
exit $status
