#!/bin/sh
# The built program's vector instructions give the plain version's report, to the byte. The other
# tests run the vector code a lane at a time, so only a script sees the real instructions.
set -eu

decks=$(dirname "$0")/../decks

compare() {
  "$PROGRAM" "$1" --deals "$2" --seed 1 > vector
  "$PROGRAM" "$1" --deals "$2" --seed 1 --plain > plain
  grep -q 'Rarest first' vector
  diff plain vector
}

# Prints a combination for each shape and size.
every_part() {
  for shape in set run flush 'suited set' 'suited run'; do
    for size in $(seq 20); do echo "$shape $size = $shape $size"; done
  done
}

compare "$decks/seven-suits.deck" 10000000
compare "$decks/poker.deck" 500001
compare "$decks/tides.deck" 500001
for deck in "$decks"/sweep/*.deck; do compare "$deck" 140000; done

# These decks have 42, 210 and 420 cards. The first two fit in bytes, with one page and with four.
for copies in 2 10 20; do
  for hand in $(seq 20); do
    for wrap in no ace around; do
      printf 'suits: a b c\nranks: 1..7\n' > deck
      printf 'copies: %s\nhand: %s\nwrap: %s\n' "$copies" "$hand" "$wrap" >> deck
      every_part >> deck
      echo 'Mixed = set 3 + set 2 + set 2 + flush 4 + flush 3 + suited run 3' >> deck
      compare deck 500
    done
  done
done

# The largest deck and the largest hand, and then at the usual number of deals.
printf 'suits: 1..255\nranks: 1..255\ncopies of rank 9: 3\nhand: 20\nwrap: around\n' > deck
every_part >> deck
compare deck 5000
"$PROGRAM" deck > report
grep -q 'Dealt 10,000,000 hands of 20 from 65,535 cards' report
