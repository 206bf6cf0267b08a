#!/bin/sh
# Ten million deals of each of these mixes take 10 s at most on four cores. The limit is on processor
# time, since other scripts run beside this one.
set -eu

# Takes the number of deals, and then the mix's row in the report.
check() {
  (ulimit -t 40 && "$PROGRAM" deck --seed 1 --deals "$1" > report) || { cat deck; exit 1; }
  grep -qxF "1  X            $2" report || { cat report; exit 1; }
}

cat > deck <<'END'
suits: a b c d e
ranks: 3..10 J Q K
copies: 2
jokers: 6
wild: rank K
hand: 13
X = suited set 2 + suited set 2 + suited set 2 + run 9
END

example='4a 4a 5d 6a 7c 9b 10d Je Je Qd Kd Joker (3c)'
check 10000000 "188,622  1 in 53.0  52.7 to 53.3  $example"
check 2000000 "37,558  1 in 53.3  52.7 to 53.8  $example"

poker='suits: S H D C\nranks: 2..10 J Q K A\nwild: rank 2\n'

printf "${poker}jokers: 4\nhand: 13\nX = run 9 + suited run 2 + suited set 2\n" > deck
example='2S 2H 2D 2C 7D 8S JC QH KD Joker (3S 3H 7H)'
check 10000000 "1,760,870  1 in 5.68  5.67 to 5.69  $example"
check 2000000 "351,232  1 in 5.69  5.67 to 5.72  $example"

printf "${poker}hand: 20\nX = suited set 2 + suited set 2 + run 10\n" > deck
example='2D 2C 3D 4D 5S 6C 7C 8H 9D 10C JD QS (2S 3S 6H 6D 7S JS JH AH)'
check 10000000 "1,718,760  1 in 5.82  5.81 to 5.83  $example"
