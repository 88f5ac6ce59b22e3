#!/bin/sh
# Checks the real memory that jobs take. Each run is a process of its own, so that it has its own peak.
set -eu

if [ ! -r /proc/self/status ]; then
  echo "it reads the peak resident memory from Linux's /proc" > "$SKIP_FILE"
  exit 0
fi

built=$(mktemp -d)
trap 'rm -r "$built"' EXIT
status=0

run() {
  program=$1
  shift
  stet build "test/memory/$program.stet" -o "$built/$program"
  for argument in "$@"; do "$built/$program" "$argument" || status=1; done
}

run cases 1 2 3 4 5 6 7 8 9 10 11
run small_pages 256 16384
run reuse 700 65536
run drawn $(seq 16) 63 104
exit $status
