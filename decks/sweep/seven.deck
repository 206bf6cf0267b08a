# Hands of 7 from an ordinary deck, with the ace high or low.
suits: ♣ ♦ ♥ ♠
ranks: 2..10 J Q K A
hand: 7
wrap: ace

Pair = set 2
Two pair = set 2 + set 2
Three pair = set 2 + set 2 + set 2
Three of a kind = set 3
Two triples = set 3 + set 3
Full house = set 3 + set 2
Four of a kind = set 4
Mansion = set 4 + set 3
Straight = run 5
Long straight = run 7
Straight with a pair = run 5 + set 2
Flush = flush 5
Long flush = flush 7
Two suits = flush 4 + flush 3
Suited three = suited run 3
Straight flush = suited run 5
Long straight flush = suited run 7
Twins = suited set 2
