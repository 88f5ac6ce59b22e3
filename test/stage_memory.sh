#!/bin/sh
# Checks the real memory that stages take. Each run is a process of its own, so that it has its own peak.
set -eu

if [ ! -r /proc/self/status ]; then
  echo "it reads the peak resident memory from Linux's /proc" > "$SKIP_FILE"
  exit 0
fi

built=$(mktemp -d)
trap 'rm -r "$built"' EXIT
status=0

# The runs spend most of their time asleep, so four go at once.
run() {
  program=$1
  shift
  stet build "test/memory/$program.stet" -o "$built/$program"
  printf '%s\n' "$@" | xargs -n 1 -P 4 "$built/$program" || status=1
}

run stages direct isolated in_a_pool

# Threads race for a cut's memory, so one run may be lucky.
run stages $(for _ in $(seq 10); do echo four_threads two_jobs; done) no_lease no_lease no_lease
run stage_starts $(seq 18)
run stage_ends $(seq 24)
exit $status
