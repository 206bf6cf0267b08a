// The plain version, which sorts and inspects each hand alone. It defines what a hand holds, and
// the vector code is checked against it, so the two must share none of their logic.
import ./game { Card, Combination, Game, Shape }
import ./tally { Tally }

// Returns the sizes of the hand's groups of cards with equal keys, largest first.
fn group_sizes<K: Ordered + Equal>(hand: [Card], key: fn(Card) -> K) -> List<Int> {
  sorted = hand.sorted_by(key)
  sorted.chunks_by(key).map(group => group.size).sorted_by(size => -size)
}

// Walks up from each card's rank for as long as the next rank is there too.
fn longest_run(game: Game, cards: [Card]) -> Int {
  top = game.ranks.size - 1
  var longest = 0
  for card in cards {
    var rank = Int(card.rank), length = 1
    while length < game.ranks.size {
      may_pass_top = match game.wrap {
        :no => false
        :ace => length == 1
        :around => true
      }

      if rank == top and not may_pass_top { break }
      rank = if rank == top { 0 } else { rank + 1 }
      if not cards.any(other => other.rank == rank) { break }
      length += 1
    }

    longest = max(longest, length)
  }

  longest
}

fn longest_suited_run(game: Game, hand: [Card]) -> Int {
  sorted = hand.sorted_by(card => card.suit)
  sorted.chunks_by(card => card.suit).map(cards => longest_run(game, cards)).max() else 0
}

// Returns the sizes of the hand's groups of this shape, largest first. Only its longest run counts.
fn sizes_held(game: Game, hand: [Card], shape: Shape) -> List<Int> {
  match shape {
    :set => group_sizes(hand, card => card.rank)
    :flush => group_sizes(hand, card => card.suit)
    :suited_set => group_sizes(hand, card => card)
    :run => [longest_run(game, hand)]
    :suited_run => [longest_suited_run(game, hand)]
  }
}

pub fn holds(game: Game, hand: [Card], combination: Combination) -> Bool {
  for shape in Shape.all {
    parts = combination.parts.filter(part => part.shape == shape).sorted_by(part => -part.size)
    if parts.is_empty() { continue }

    // The largest part gets the largest group, the next part gets the next group, and so on.
    sizes = sizes_held(game, hand, shape)
    if sizes.size < parts.size { return false }
    for at, part in parts {
      if sizes[at] < part.size { return false }
    }
  }

  true
}

pub fn add_hand(game: Game, hand: [Card], edit tally: Tally) {
  var has_scored = false
  for at, combination in game.combinations {
    if not holds(game, hand, combination) { continue }
    has_scored = true
    edit seen = tally.sightings[at]
    seen.count += 1
    if seen.example is none { seen.example = hand.sorted() }
  }

  tally.deals += 1
  if not has_scored { tally.scoreless += 1 }
}
