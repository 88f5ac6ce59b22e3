#!/bin/sh
# Checks that jobs run under the process limit that README.md gives, and that it keeps a busy
# process from going over.
. test/memory/common.sh

run limited direct:8192 isolated:8192 in_a_pool:8192 direct:16384 isolated:16384 in_a_pool:16384

# These spend most of their time asleep.
at_once=4
run stages busy_isolated busy_threads busy_threads growing_lists
run drawn_limits $(seq 24)
exit $status
