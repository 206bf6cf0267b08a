#!/bin/sh
# A seed repeats its report in later versions too. These checksums are from the first version, which
# dealt one stretch at a time from std's generator. They change only if a report's wording does, as
# the shoe's has.
set -eu

decks=$(dirname "$0")/../decks

check() {
  "$PROGRAM" "$1" --deals "$2" --seed "$3" > report
  [ "$(cksum < report)" = "$4" ] || { echo "$1 has a new report:"; cat report; exit 1; }
}

# Writes a deck with these suits, ranks, copies and hand size.
describe() {
  printf 'suits: 1..%s\nranks: 1..%s\ncopies: %s\nhand: %s\nwrap: around\n' "$@"
  grep -F " = " "$decks/sweep/six.deck"
}

describe 6 13 3 20 > shoe
describe 10 10 1 8 > square
describe 200 200 1 12 > vast

check "$decks/sweep/five.deck" 100000001 1 '2232718761 1789'
check "$decks/sweep/seven.deck" 100000001 1 '4016394586 2458'
check "$decks/sweep/six.deck" 100000001 1 '1556898663 2547'
check "$decks/sweep/fourteen.deck" 100000001 1 '3741774678 4033'
check shoe 5000000 2 '3580867765 2556'
check square 5000000 -3 '2382160687 1827'
check vast 5000000 9223372036854775807 '964446340 1766'

# This one is from the first version that had jokers.
check "$decks/jokers.deck" 5000000 1 '3744070218 1193'
