# An uneven deck with repeated cards, whose ranks go round like the hours.
suits: Moons Waves Shells Gulls Storms
ranks: 1..12
copies: 2
copies of suit Storms: 1
copies of rank 12: 1
copies of card 1 Moons: 3
hand: 6
wrap: around

Echo = suited set 2
Double echo = suited set 2 + suited set 2
Full moon = suited set 3
Eclipse = suited set 4
Three pairs = set 2 + set 2 + set 2
Two shoals = flush 3 + flush 3
Current = suited run 4
Spring tide = run 6
Riptide = run 4 + set 3
Flood = flush 6
