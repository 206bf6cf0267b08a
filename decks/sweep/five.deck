# Hands of 5 from seven suits of nine ranks, with no wrap.
suits: ♣ ♦ ♥ ♠ ★ ☾ ☀
ranks: 1..9
hand: 5

Pair = set 2
Two pair = set 2 + set 2
Three of a kind = set 3
Full house = set 3 + set 2
Four of a kind = set 4
Five of a kind = set 5
Short run = run 4
Run = run 5
Short flush = flush 4
Flush = flush 5
Two suits = flush 3 + flush 2
Suited three with a pair = suited run 3 + set 2
Suited run = suited run 5
Twins = suited set 2
