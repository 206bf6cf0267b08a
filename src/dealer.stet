// Deals a batch of hands, each from a whole deck of its own.
part proofs/dealer

import masks
import random
import ./batch { Lane, Row, Rows, cards_in, lanes, wide_lane }
import ./game { Game, HandSize, max_deck_size }
import ./lists
import ./packing { card_of, key_of }

pub type Bound = Int where 1 <= it <= max_deck_size

// Gives each lane a number below `bound`, each equally likely. This is Lemire's method on 16 bits:
// the number is the high half of a product, and the low half tells of the few that would be biased.
pub inline fn draw_below(edit rng: random.Rng, bound: Bound, edit draws: Row) {
  claim every lane in 0..lanes { draws[lane] < bound }

  var noise = [u8(0); 2 * lanes]
  for word in 0..lanes / 4 { noise.store_le64(8 * word, rng.next()) }

  factor = u16(bound)
  least_fair = u16(65_536 % bound)
  var least = u16.max_value()
  for lane in 0..lanes {
    bits = noise.load_le16(2 * lane)
    draws[lane] = u16((u32(bits) * u32(factor)) >> 16)
    least = min(least, bits *% factor)
  }

  if least >= least_fair { return }
  var biased = masks.bitmask_x64(lane => noise.load_le16(2 * lane) *% factor < least_fair)
  while biased != 0 {
    draws[masks.first_set_bit(biased)] = u16(rng.below(bound))
    biased = masks.clear_first_set_bit(biased)
  }
}

inline fn replace_repeats(edit draws: Row, taken: Row, newest: u16) {
  claim every lane in 0..lanes {
    draws[lane] == (if (old draws)[lane] == taken[lane] { newest } else { (old draws)[lane] })
  }

  for lane in 0..lanes {
    draws[lane] = if draws[lane] == taken[lane] { newest } else { draws[lane] }
  }
}

// Picks each hand's positions in the deck by Floyd's method, which makes every set of positions
// equally likely and needs no shuffled deck. Each round opens one more position, and a lane that
// draws one it already has takes the new one instead.
simd fn pick_positions(
  edit rng: random.Rng,
  deck_size: Bound,
  hand_size: HandSize,
  edit positions: Rows,
) {
  require hand_size <= deck_size
  claim every lane in 0..lanes { are_distinct_below(positions, lane, hand_size, deck_size) }

  var draws = [u16(0); lanes]
  for round in 0..hand_size {
    invariant every lane in 0..lanes {
      are_distinct_below(positions, lane, round, deck_size - hand_size + round)
    }

    newest = u16(deck_size - hand_size + round)
    draw_below(edit rng, newest + 1, edit draws)
    for earlier in 0..round {
      invariant every lane in 0..lanes {
        draws[lane] <= newest and every at in 0..earlier { draws[lane] != positions[at][lane] }
      }

      replace_repeats(edit draws, positions[earlier], newest)
    }

    positions[round] = draws
  }
}

// Replaces each position by the card that's there.
inline fn look_up(deck: [u16], hand_size: HandSize, edit rows: Rows) {
  claim every at in 0..hand_size {
    every lane in 0..lanes { deck.get((old rows)[at][lane]) == rows[at][lane] }
  }

  for at in 0..hand_size {
    for lane in 0..lanes { rows[at][lane] = deck[rows[at][lane]] }
  }
}

// Fills the first `hand_size` rows with cards from `deck`, which has a key for each copy of a card.
fn deal(edit rng: random.Rng, deck: [u16], hand_size: HandSize, edit keys: Rows) {
  require hand_size <= deck.size <= max_deck_size

  // No hand has more copies of a card than the deck does.
  claim every lane in 0..lanes { is_from(deck, keys, hand_size, lane) }

  pick_positions(edit rng, deck.size, hand_size, edit keys)
  spec positions = keys
  look_up(deck, hand_size, edit keys)
  prove every lane in 0..lanes { is_from(deck, keys, hand_size, lane) } by {
    hand_is_from_deck(deck, positions, keys, hand_size, lane)
  }
}

// A game's cards, with a key for each copy.
pub type Deck {
  pub readonly game: ProofOnly<Game>,
  pub readonly hand_size: HandSize,
  keys: List<u16>,
}
  claim @hand_size == @game.hand_size, @keys.map(key => card_of(key)) == @game.deck

pub fn Deck.new(game: Game) -> Deck {
  claim identical(result.game, game)

  Deck { game: proof_only(game), hand_size: game.hand_size, keys: game.deck.map(key_of) }
}

pub fn Deck.deal(self, edit rng: random.Rng, edit keys: Rows) {
  // No hand has more copies of a card than the game's deck does.
  claim every lane in 0..lanes { @game.can_deal(cards_in(keys, @hand_size, lane)) }

  deal(edit rng, @keys, @hand_size, edit keys)
}
