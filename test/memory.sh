#!/bin/sh
# Checks the real memory that jobs take.
. test/memory/common.sh

run jobs direct in_a_pool isolated some_panic recalled competing slow_cleanup
run small_pages 256 16384
run reuse 700 65536
run drawn $(seq 16) 63 104
exit $status
