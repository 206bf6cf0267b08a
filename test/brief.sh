#!/bin/sh
# --brief prints the ranking on one line. These cases deal too many hands for src/main.tests.
set -eu

decks=$(dirname "$0")/../decks

# Takes the line to expect, and then the program's arguments.
check() {
  printf '%s\n' "$1" > expected
  shift
  "$PROGRAM" "$@" > line
  diff expected line
}

common='Straight > Three of a kind > Two pair > Pair'
check "Straight flush > Four of a kind > Full house > Flush > $common" \
  - --brief --seed 1 < "$decks/poker.deck"

check "Five of a kind > Straight flush > Four of a kind > Flush > Full house > $common" \
  --brief "$decks/jokers.deck"

{ cat "$decks/poker.deck"; echo 'wild: rank 2'; } > deuces
check "Straight flush > Flush > Four of a kind > Full house > $common" \
  - --plain -n 50000 --brief --seed 7 < deuces

check "Triple! > Marée (haute) > Low, middle & high > Jack-o's pair" \
  - --seed 3 -n 100000 --brief <<'END'
suits: Moons Waves Shells
ranks: 1..4
hand: 3
Jack-o's pair = set 2
Marée (haute) = suited run 3
Triple! = set 3
Low, middle & high = run 3
END

check "Full moon > Flood > Riptide > Current > Double echo ≈ Spring tide > Three pairs\
 > Two shoals > Echo | Never turned up: Eclipse" "$decks/tides.deck" --seed 1 --brief

# The largest deck and the largest hand, with a line that's far wider than any terminal.
printf 'suits: 1..255\nranks: 1..255\ncopies of rank 9: 3\nhand: 20\n' > largest
seq 1000 | sed 's/.*/Any card & = set 1/' >> largest
check "Any card 1$(seq 2 1000 | sed 's/.*/ ≈ Any card &/' | tr -d '\n')" largest --brief
