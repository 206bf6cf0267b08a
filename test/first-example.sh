#!/bin/sh
# README.md's first example prints what it shows. It deals too many hands for src/main.tests.
set -eu

"$PROGRAM" "$(dirname "$0")/../decks/seven-suits.deck" --seed 1 > report
diff - report <<'END'
Dealt 10,000,000 hands of 5 from 63 cards (7 suits, 9 ranks), with seed 1.
Runs don't wrap. A hand counts toward every combination that it holds.

Rarest first, so each should beat those below it:

#  Combination          Hands  Odds          95% range           Example
1  Suited run              47  1 in 213,000  158,000 to 287,000  2☾ 3☾ 4☾ 5☾ 6☾
2  Five of a kind         290  1 in 34,500   30,600 to 38,800    5♣ 5♥ 5★ 5☾ 5☀
3  Flush                1,234  1 in 8,100    7,660 to 8,580      3☾ 5☾ 6☾ 7☾ 9☾
4  Four of a kind      25,214  1 in 397      391 to 402          4♦ 4♥ 4♠ 4☾ (9♥)
5  Full house          75,388  1 in 133      131 to 134          3♦ 3♠ 3☾ 8♣ 8♥
6  Run                119,581  1 in 83.6     83.1 to 84.1        5☀ 6♠ 7☾ 8♦ 9☀
7  Three of a kind    715,233  1 in 14.0     13.9 to 14.1        7♦ 7☾ 7☀ (3♥ 8☀)
8  Two pair         1,182,050  1 in 8.46     8.44 to 8.48        1♠ 1☾ 5♦ 5★ (9☾)
9  Pair             6,986,769  1 in 1.43     1.43 to 1.44        5♦ 5★ (1♠ 1☾ 9☾)

No two of these are too close to order.

2,892,463 hands held no combination.
END
