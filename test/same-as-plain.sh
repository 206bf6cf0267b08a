#!/bin/sh
# The built program's vector instructions give the plain version's report, to the byte. The other
# tests run the vector code a lane at a time, so only a script sees the real instructions.
set -eu

decks=$(dirname "$0")/../decks

compare() {
  "$PROGRAM" "$1" --deals "$2" --seed 1 > vector
  "$PROGRAM" "$1" --deals "$2" --seed 1 --plain > plain
  grep -q 'Rarest first' vector
  diff plain vector
}

# Prints a combination for each shape and size.
every_part() {
  for shape in set run flush 'suited set' 'suited run'; do
    for size in $(seq 20); do echo "$shape $size = $shape $size"; done
  done
}

# Takes the number of deals, and then the lines that describe some cards.
compare_every_hand_size() {
  deals=$1
  shift
  for hand in $(seq 20); do
    for wrap in no ace around; do
      printf '%s\n' "$@" "hand: $hand" "wrap: $wrap" > deck
      every_part >> deck
      echo 'Mixed = set 3 + set 2 + set 2 + flush 4 + flush 3 + suited run 3' >> deck
      compare deck "$deals"
    done
  done
}

compare "$decks/seven-suits.deck" 10000000
compare "$decks/poker.deck" 500001
compare "$decks/tides.deck" 500001
for deck in "$decks"/sweep/*.deck; do compare "$deck" 140000; done

# These decks have 42, 210 and 420 cards. The first two fit in bytes, with one page and with four.
for copies in 2 10 20; do
  compare_every_hand_size 500 'suits: a b c' 'ranks: 1..7' "copies: $copies"
done

# The largest deck and the largest hand, and then at the usual number of deals.
printf 'suits: 1..255\nranks: 1..255\ncopies of rank 9: 3\nhand: 20\nwrap: around\n' > deck
every_part >> deck
compare deck 5000
"$PROGRAM" deck > report
grep -q 'Dealt 10,000,000 hands of 20 from 65,535 cards' report

# Each sample deck with four jokers, and with its lowest rank wild.
compare "$decks/jokers.deck" 500001
for sample in "$decks"/*.deck "$decks"/sweep/*.deck; do
  lowest=$(sed -n 's/^ranks: \([^ .]*\).*/\1/p' "$sample")
  for setting in 'jokers: 4' "wild: rank $lowest"; do
    { grep -v '^jokers' "$sample"; echo "$setting"; } > deck
    compare deck 5000
  done
done

# Every hand size with few wild cards and with many, in a deck that has gaps.
for jokers in 2 40; do
  compare_every_hand_size 200 'suits: a b c' 'ranks: 1..9' 'copies: 2' \
    'copies of card 4 a: 0' 'copies of card 9 b: 0' 'wild: card 1 c' "jokers: $jokers"
done

# The largest deck and the largest hand again, with wild cards.
printf 'suits: 1..255\nranks: 1..255\ncopies of rank 9: 0\njokers: 765\n' > deck
printf 'wild: suit 255\nhand: 20\nwrap: around\nMixed = run 4 + flush 3\n' >> deck
every_part >> deck
compare deck 5000
"$PROGRAM" deck --deals 500000 > report
grep -q 'Dealt 500,000 hands of 20 from 65,535 cards' report
