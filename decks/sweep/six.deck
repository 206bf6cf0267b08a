# Hands of 6 from an uneven deck of 105 cards, whose runs wrap around.
suits: Moons Waves Shells Gulls Storms
ranks: 1..12
copies: 2
copies of suit Storms: 1
copies of rank 12: 1
copies of card 1 Moons: 3
hand: 6
wrap: around

Three pairs = set 2 + set 2 + set 2
Two triples = set 3 + set 3
Four of a kind = set 4
Six of a kind = set 6
Echo = suited set 2
Double echo = suited set 2 + suited set 2
Full moon = suited set 3
Two shoals = flush 3 + flush 3
Flood = flush 6
Flood with an echo = flush 5 + suited set 2
Tide = run 5
Spring tide = run 6
Riptide = run 4 + set 3
Current = suited run 4
Gulf stream = suited run 6
