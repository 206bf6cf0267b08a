# Hands of 14 from two ordinary decks.
suits: ♣ ♦ ♥ ♠
ranks: A 2..10 J Q K
copies: 2
hand: 14

Three of a kind = set 3
Four of a kind = set 4
Five of a kind = set 5
Six of a kind = set 6
Eight of a kind = set 8
Five pairs = set 2 + set 2 + set 2 + set 2 + set 2
Seven pairs = set 2 + set 2 + set 2 + set 2 + set 2 + set 2 + set 2
Three triples = set 3 + set 3 + set 3
Two fours = set 4 + set 4
Run of 7 = run 7
Run of 10 = run 10
Every rank = run 13
Flush of 7 = flush 7
Flush of 10 = flush 10
Two flushes = flush 6 + flush 6
Even suits = flush 3 + flush 3 + flush 3 + flush 3
Twins = suited set 2
Two twins = suited set 2 + suited set 2
Four twins = suited set 2 + suited set 2 + suited set 2 + suited set 2
Suited run of 3 = suited run 3
Suited run of 5 = suited run 5
Suited run of 8 = suited run 8
Contract = suited run 4 + set 3 + set 3
Long contract = run 8 + set 4
Grand contract = suited run 5 + flush 8 + suited set 2 + set 3
