# What the scripts that measure real memory begin with. Each run is a process of its own, so that it
# has its own peak.
set -eu

if [ ! -r /proc/self/status ]; then
  echo "it reads the peak resident memory from Linux's /proc" > "$SKIP_FILE"
  exit 0
fi

built=$(mktemp -d)
trap 'rm -r "$built"' EXIT
status=0
at_once=1

build() {
  [ -e "$built/$1" ] || stet build "test/memory/$1.stet" -o "$built/$1"
}

# Runs a program once with each argument.
run() {
  program=$1
  shift
  build "$program"
  printf '%s\n' "$@" | xargs -n 1 -P "$at_once" "$built/$program" || status=1
}
