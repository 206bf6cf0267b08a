// Deals a batch of hands, each from a whole deck of its own.
import random
import ./batch { Row, Rows, lanes }
import ./game { HandSize, max_deck_size }

type Bound = Int where 1 <= it <= max_deck_size

// Gives each lane a number below `bound`, each equally likely. This is Lemire's method on 16 bits:
// the number is the high half of a product, and the low half tells of the few that would be biased.
inline fn draw_below(edit rng: random.Rng, bound: Bound, edit draws: Row) {
  var noise = [u8(0); 2 * lanes]
  for word in 0..lanes / 4 { noise.store_le64(8 * word, rng.next()) }

  factor = u16(bound)
  least_fair = u16(65_536 % bound)
  var least = u16.max_value()
  for lane in 0..lanes {
    bits = noise.load_le16(2 * lane)
    draws[lane] = u16((u32(bits) * u32(factor)) >> 16)
    least = min(least, bits *% factor)
  }

  if least >= least_fair { return }
  for lane in 0..lanes {
    if noise.load_le16(2 * lane) *% factor < least_fair { draws[lane] = u16(rng.below(bound)) }
  }
}

// Picks each hand's positions in the deck by Floyd's method, which makes every set of positions
// equally likely and needs no shuffled deck. Each round opens one more position, and a lane that
// draws one it already has takes the new one instead.
simd fn pick_positions(
  edit rng: random.Rng,
  deck_size: Bound,
  hand_size: HandSize,
  edit positions: Rows,
) {
  require hand_size <= deck_size

  var draws = [u16(0); lanes]
  for round in 0..hand_size {
    newest = u16(deck_size - hand_size + round)
    draw_below(edit rng, newest + 1, edit draws)
    for earlier in 0..round {
      for lane in 0..lanes {
        draws[lane] = if draws[lane] == positions[earlier][lane] { newest } else { draws[lane] }
      }
    }

    positions[round] = draws
  }
}

// Fills the first `hand_size` rows with cards from `deck`, which has a key for each copy of a card.
pub fn deal(edit rng: random.Rng, deck: [u16], hand_size: HandSize, edit keys: Rows) {
  require hand_size <= deck.size <= max_deck_size

  pick_positions(edit rng, deck.size, hand_size, edit keys)
  for at in 0..hand_size {
    for lane in 0..lanes { keys[at][lane] = deck[keys[at][lane]] }
  }
}
