#!/bin/sh
# Every hand holds a set of one, so that count has to be the number of deals. Past 33,554,432 deals
# a core's share has several bundles, which is too many to compare with the plain version.
set -eu

# The first deck fits in bytes, the second doesn't, and the third has wild cards.
for setting in 'copies: 1' 'copies: 100' 'jokers: 2'; do
  printf 'suits: a b\nranks: 1..3\n%s\nhand: 2\nAny = set 1\n' "$setting" > deck
  for deals in 131,071 131,072 33,554,432 33,554,433 67,239,935 100,000,001; do
    "$PROGRAM" deck --deals "$(echo "$deals" | tr -d ,)" --seed 1 > report
    grep -Eq "^1  Any +$deals  " report || { cat report; exit 1; }
    grep -q '^0 hands held no combination' report || { cat report; exit 1; }
  done
done
