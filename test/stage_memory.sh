#!/bin/sh
# Checks the real memory that stages take, in a budget of 512 MiB.
. test/memory/common.sh

# The runs spend most of their time asleep.
at_once=4

run stages direct isolated in_a_pool no_lease no_lease no_lease
run stages outside_cut outside_cut_isolated own_cut own_cut_isolated

# Threads race for a cut's memory, so one run may be lucky.
run stages $(for _ in $(seq 10); do echo four_threads two_jobs; done)
exit $status
