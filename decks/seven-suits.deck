# Seven suits and nine ranks. Should a run still beat three of a kind?
suits: ♣ ♦ ♥ ♠ ★ ☾ ☀
ranks: 1..9
hand: 5

Pair = set 2
Two pair = set 2 + set 2
Three of a kind = set 3
Run = run 5
Flush = flush 5
Full house = set 3 + set 2
Four of a kind = set 4
Five of a kind = set 5
Suited run = suited run 5
