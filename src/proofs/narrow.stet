// Why the bytes that are sorted are a hand from the game's deck.
part of narrow

// The numbers that one lane drew, a round at a time.
spec fn numbers_of(drawn: Drawn, size: HandSize, vector: Int, lane: Int) -> [Int] {
  opaque

  require 0 <= vector < vectors, 0 <= lane < lanes
  claim result.size == size, every round in 0..size { result[round] == drawn[round][vector][lane] }

  drawn[..size].map(row => Int(row[vector][lane]))
}

spec fn with_pick(positions: [Int], number: Int, newest: Int) -> [Int] {
  positions
    + [if every at in 0..positions.size { positions[at] != number } { number } else { newest }]
}

// The positions after some rounds of Floyd's method, where round 0 opens position `first`.
spec fn picks(numbers: [Int], first: Int, rounds: Int) -> [Int] {
  require 0 <= rounds <= numbers.size
  claim result.size == rounds

  if rounds == 0 { return [] }
  with_pick(picks(numbers, first, rounds - 1), numbers[rounds - 1], first + rounds - 1)
}

proof fn picks_are_distinct(numbers: [Int], first: Int, rounds: Int) {
  require 0 <= rounds <= numbers.size, 0 <= first
  require every round in 0..rounds { 0 <= numbers[round] <= first + round }
  claim picks(numbers, first, rounds).all_distinct(position => position)
  claim every position in picks(numbers, first, rounds) { 0 <= position < first + rounds }

  if rounds > 0 { picks_are_distinct(numbers, first, rounds - 1) }
}

spec fn positions_of(game: Game, drawn: Drawn, vector: Int, lane: Int, rounds: Int) -> [Int] {
  require 0 <= vector < vectors, 0 <= lane < lanes, 0 <= rounds <= game.hand_size

  picks(numbers_of(drawn, game.hand_size, vector, lane), game.deck.size - game.hand_size, rounds)
}

// The hand that these numbers deal to one lane.
spec fn hand_of(game: Game, drawn: Drawn, vector: Int, lane: Int) -> [Card] {
  opaque

  require 0 <= vector < vectors, 0 <= lane < lanes
  claim result.size == game.hand_size

  positions_of(game, drawn, vector, lane, game.hand_size)
    .map(position => game.deck.get(position) else Card { rank: 0, suit: 0 })
}

spec fn are_in_bounds(game: Game, drawn: Drawn) -> Bool {
  every round in 0..game.hand_size {
    draws.are_below(drawn[round], game.deck.size - game.hand_size + round + 1)
  }
}

proof fn hand_is_from_deck(game: Game, drawn: Drawn, vector: Int, lane: Int) {
  require 0 <= vector < vectors, 0 <= lane < lanes, are_in_bounds(game, drawn)
  claim every position in positions_of(game, drawn, vector, lane, game.hand_size) {
    0 <= position < game.deck.size
  }

  claim game.can_deal(hand_of(game, drawn, vector, lane))

  numbers = numbers_of(drawn, game.hand_size, vector, lane)
  picks_are_distinct(numbers, game.deck.size - game.hand_size, game.hand_size)
  positions = positions_of(game, drawn, vector, lane, game.hand_size)
  lists.no_extra_copies(hand_of(game, drawn, vector, lane), game.deck, positions)
}

spec fn byte_keys(cards: [Card], suit_step: Int) -> [Int] {
  cards.map(card => Int(card.suit) * suit_step + Int(card.rank))
}

spec fn Deck.keys_of(self, hand: [Card]) -> [Int] {
  byte_keys(hand, if @needs_suits { @rank_bits + 1 } else { 0 })
}

// Each position that's on one of the first `count` pages has its key.
spec fn are_found(pages: [Bytes], count: Int, positions: Bytes, keys: Bytes) -> Bool {
  require count <= pages.size

  every k in 0..64 {
    if Int(positions[k]) / 64 < count {
      keys[k] == pages[Int(positions[k]) / 64][Int(positions[k]) % 64]
    }
  }
}

// Each lane has the positions that its numbers in this vector give, for the first `rounds`.
spec fn are_picked(game: Game, drawn: Drawn, vector: Int, rounds: Int, positions: Hands) -> Bool {
  require 0 <= vector < vectors, 0 <= rounds <= game.hand_size

  every k in 0..64 {
    byte_lane(positions, rounds, k) == positions_of(game, drawn, vector, k, rounds)
  }
}

proof fn keys_are_the_hand(
  deck: Deck,
  drawn: Drawn,
  vector: Int,
  lane: Int,
  positions: Hands,
  keys: Hands,
) {
  require 0 <= vector < vectors, 0 <= lane < lanes, are_in_bounds(deck.game, drawn)
  require are_picked(deck.game, drawn, vector, deck.hand_size, positions)
  require every at in 0..deck.hand_size {
    are_found(deck.pages, deck.pages.size, positions[at], keys[at])
  }

  claim byte_lane(keys, deck.hand_size, lane)
    == deck.keys_of(hand_of(deck.game, drawn, vector, lane))

  hand_is_from_deck(deck.game, drawn, vector, lane)
}

spec fn are_paged(keys: [Int], pages: [Bytes]) -> Bool {
  keys.size <= 64 * pages.size and every at in 0..keys.size { pages[at / 64][at % 64] == keys[at] }
}
