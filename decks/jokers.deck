# Poker with two jokers, where a flush should beat a full house.
suits: ♣ ♦ ♥ ♠
ranks: 2..10 J Q K A
jokers: 2
hand: 5
wrap: ace

Pair = set 2
Two pair = set 2 + set 2
Three of a kind = set 3
Straight = run 5
Flush = flush 5
Full house = set 3 + set 2
Four of a kind = set 4
Straight flush = suited run 5
Five of a kind = set 5
