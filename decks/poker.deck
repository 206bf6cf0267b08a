# Five-card poker, whose true odds are well known.
suits: ♣ ♦ ♥ ♠
ranks: 2..10 J Q K A
hand: 5
wrap: ace

Pair = set 2
Two pair = set 2 + set 2
Three of a kind = set 3
Straight = run 5
Flush = flush 5
Full house = set 3 + set 2
Four of a kind = set 4
Straight flush = suited run 5
