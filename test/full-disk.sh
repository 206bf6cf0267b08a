#!/bin/sh
# A report that can't be written is never passed off as a success.
set -eu

if [ ! -w /dev/full ]; then
  echo "this machine has no /dev/full" > "$SKIP_FILE"
  exit 0
fi

check() {
  status=0
  "$PROGRAM" "$(dirname "$0")/../decks/poker.deck" "$@" > /dev/full 2> complaint || status=$?
  [ "$status" = 3 ] || { echo "it exited with $status"; exit 1; }
  grep -q '^handrank: the report is incomplete' complaint || { cat complaint; exit 1; }
}

check
check --brief
