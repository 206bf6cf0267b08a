// Deals a batch of hands, each from a whole deck of its own.
import masks
import random
import ./batch { Row, Rows, lanes }
import ./game { Game, HandSize, max_deck_size, max_hand_size }
import ./packing { card_of, key_of }

pub type Bound = Int where 1 <= it <= max_deck_size

// Gives each lane a number below `bound`, each equally likely. This is Lemire's method on 16 bits:
// the number is the high half of a product, and the low half tells of the few that would be biased.
pub inline fn draw_below(edit rng: random.Rng, bound: Bound, edit draws: Row) {
  claim every lane in 0..lanes { draws[lane] < bound }

  var noise = [u8(0); 2 * lanes]
  for word in 0..lanes / 4 { noise.store_le64(8 * word, rng.next()) }

  factor = u16(bound)
  least_fair = u16(65_536 % bound)
  var least = u16.max_value()
  for lane in 0..lanes {
    bits = noise.load_le16(2 * lane)
    draws[lane] = u16((u32(bits) * u32(factor)) >> 16)
    least = min(least, bits *% factor)
  }

  if least >= least_fair { return }
  var biased = masks.bitmask_x64(lane => noise.load_le16(2 * lane) *% factor < least_fair)
  while biased != 0 {
    draws[masks.first_set_bit(biased)] = u16(rng.below(bound))
    biased = masks.clear_first_set_bit(biased)
  }
}

inline fn replace_repeats(edit draws: Row, taken: Row, newest: u16) {
  claim every lane in 0..lanes {
    draws[lane] == (if (old draws)[lane] == taken[lane] { newest } else { (old draws)[lane] })
  }

  for lane in 0..lanes {
    draws[lane] = if draws[lane] == taken[lane] { newest } else { draws[lane] }
  }
}

// The lane's first `size` positions are all different, and all below `end`.
spec fn are_distinct_below(positions: Rows, lane: Int, size: Int, end: Int) -> Bool {
  every at in 0..size {
    positions[at][lane] < end
      and every earlier in 0..at { positions[earlier][lane] != positions[at][lane] }
  }
}

// Picks each hand's positions in the deck by Floyd's method, which makes every set of positions
// equally likely and needs no shuffled deck. Each round opens one more position, and a lane that
// draws one it already has takes the new one instead.
simd fn pick_positions(
  edit rng: random.Rng,
  deck_size: Bound,
  hand_size: HandSize,
  edit positions: Rows,
) {
  require hand_size <= deck_size
  claim every lane in 0..lanes { are_distinct_below(positions, lane, hand_size, deck_size) }

  var draws = [u16(0); lanes]
  for round in 0..hand_size {
    invariant every lane in 0..lanes {
      are_distinct_below(positions, lane, round, deck_size - hand_size + round)
    }

    newest = u16(deck_size - hand_size + round)
    draw_below(edit rng, newest + 1, edit draws)
    for earlier in 0..round {
      invariant every lane in 0..lanes {
        draws[lane] <= newest and every at in 0..earlier { draws[lane] != positions[at][lane] }
      }

      replace_repeats(edit draws, positions[earlier], newest)
    }

    positions[round] = draws
  }
}

// Fills the first `hand_size` rows with cards from `deck`, which has a key for each copy of a card.
fn deal(edit rng: random.Rng, deck: [u16], hand_size: HandSize, edit keys: Rows) {
  require hand_size <= deck.size <= max_deck_size

  // No hand has more copies of a card than the deck does.
  claim every lane in 0..lanes {
    every key: u16 {
      copies_dealt(keys, lane, hand_size, key) <= deck.count_of(key)
    }
  }

  pick_positions(edit rng, deck.size, hand_size, edit keys)
  spec positions = keys
  look_up(deck, hand_size, edit keys)
  prove every lane in 0..lanes {
    every key: u16 {
      copies_dealt(keys, lane, hand_size, key) <= deck.count_of(key)
    }
  } by {
    no_extra_copies(deck, positions, keys, lane, hand_size, key)
  }
}

// A game's cards, with a key for each copy.
pub type Deck {
  pub readonly game: ProofOnly<Game>,
  pub readonly hand_size: HandSize,
  keys: List<u16>,
}
  claim @hand_size == @game.hand_size, @keys.map(key => card_of(key)) == @game.deck

pub fn Deck.new(game: Game) -> Deck {
  claim identical(result.game, game)

  Deck { game: proof_only(game), hand_size: game.hand_size, keys: game.deck.map(key_of) }
}

pub fn Deck.deal(self, edit rng: random.Rng, edit keys: Rows) {
  // No hand has more copies of a card than the game's deck does.
  claim every lane in 0..lanes { @game.can_deal(batch.cards_in(keys, @hand_size, lane)) }

  deal(edit rng, @keys, @hand_size, edit keys)
  prove every lane in 0..lanes { @game.can_deal(batch.cards_in(keys, @hand_size, lane)) } by {
    keys_stand_for_cards(self, keys, lane)
  }
}

proof fn deck_counts_agree(keys: [u16], key: u16) {
  claim keys.map(each => card_of(each)).count_of(card_of(key)) == keys.count_of(key)

  if keys.size > 0 { deck_counts_agree(keys[..keys.size - 1], key) }
}

proof fn keys_stand_for_cards(deck: Deck, keys: Rows, lane: batch.Lane) {
  require every key: u16 {
    copies_dealt(keys, lane, deck.hand_size, key) <= deck.keys.count_of(key)
  }

  claim deck.game.can_deal(batch.cards_in(keys, deck.hand_size, lane))

  hand = batch.cards_in(keys, deck.hand_size, lane)
  prove every at in 0..hand.size {
    hand.count_of(hand[at]) <= deck.game.deck.count_of(hand[at])
  } by {
    key = keys[at][lane]
    deck_counts_agree(deck.keys, key)
    prove every size in 0..hand.size + 1 {
      hand[..size].count_of(hand[at]) == copies_dealt(keys, lane, size, key)
    }
  }
}

// Replaces each position by the card that's there.
inline fn look_up(deck: [u16], hand_size: HandSize, edit rows: Rows) {
  claim every at in 0..hand_size {
    every lane in 0..lanes { deck.get((old rows)[at][lane]) == rows[at][lane] }
  }

  for at in 0..hand_size {
    for lane in 0..lanes { rows[at][lane] = deck[rows[at][lane]] }
  }
}

// How many of the lane's first `size` cards are this one.
spec fn copies_dealt(keys: Rows, lane: Int, size: Int, key: u16) -> Int {
  require 0 <= lane < lanes, 0 <= size <= max_hand_size

  if size == 0 { return 0 }
  copies_dealt(keys, lane, size - 1, key) + (if keys[size - 1][lane] == key { 1 } else { 0 })
}

// Different positions can't give more copies than the deck has. Each step crosses the last card
// out of the deck, by putting another in its place.
proof fn no_extra_copies(deck: [u16], positions: Rows, keys: Rows, lane: Int, size: Int, key: u16) {
  require 0 <= lane < lanes, 0 <= size <= max_hand_size
  require are_distinct_below(positions, lane, size, deck.size)
  require every at in 0..size {
    if keys[at][lane] == key { deck[positions[at][lane]] == key }
  }

  claim copies_dealt(keys, lane, size, key) <= deck.count_of(key)

  if size > 0 {
    last = Int(positions[size - 1][lane])
    other: u16 = if key == 0 { 1 } else { 0 }
    no_extra_copies(deck.with_item_at(last, other), positions, keys, lane, size - 1, key)
  }
}
