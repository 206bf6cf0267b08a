#!/bin/sh
# The processor doesn't change a report. Most processors lack AVX-512 and run other code, so this
# repeats the comparisons on a build that leaves it out.
set -eu

tests=$(cd "$(dirname "$0")" && pwd)

if [ "$(uname -m)" != x86_64 ]; then
  echo "only x86-64 has a choice of vector instructions" > "$SKIP_FILE"
  exit 0
fi

export PROGRAM="$PWD/handrank"
(cd "$tests/.." && stet build --no-avx512 -o "$PROGRAM")
"$tests/same-reports.sh"
"$tests/same-as-plain.sh"
