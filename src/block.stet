// The hands that are counted together. A fact about each of them takes one bit, so one vector
// instruction reasons about 512 hands.
part proofs/block

import ./batch { lanes }
import ./game { Card, Game, max_hand_size }
import ./lists { ascending }
import ./rules { Hand, keys_for }

// Each stretch of deals has a generator of its own, so that stretches can be dealt side by side and
// on any core. Changing this changes what a seed deals.
pub const stretch_size = 256 * lanes

// A block has `depth` batches in a row from each of `stretches` stretches in a row.
pub const stretches = 8
pub const depth = 4
pub const words = depth * stretches

pub type Level = Int where 0 <= it < depth
pub type Word = Int where 0 <= it < words

// A bit for each hand. Each level of batches has `stretches` words, and whichever module sorts the
// hands says which bit in those is whose.
pub type Plane = [u64; words]
pub type Planes = [Plane; max_hand_size]

pub const no_hands: Plane = [0; words]
pub const all_hands: Plane = [u64.max_value(); words]

pub fn empty_planes() -> Planes { [no_hands; max_hand_size] }

// How each card of a sorted hand follows the one before it, which is all that counting needs.
// Nothing comes before card 0, so its planes stay empty.
pub data Links {
  is_same: Planes = empty_planes(),
  is_next: Planes = empty_planes(),   // It's one rank higher, in the same suit.
  in_suit: Planes = empty_planes(),   // It has the same suit.
  can_wrap: Planes = empty_planes(),  // It has the top rank, and its suit also has the lowest.
}

// A block's hands, sorted in both ways.
pub data Sorted {
  ranks: Links,  // by rank alone, as if every card were of one suit
  cards: Links,  // by suit and then by rank
}

pub spec fn Sorted.is_blank(self) -> Bool {
  @ranks.start_empty()
    and @cards.start_empty()
    and are_filled(@ranks.is_same, 0, max_hand_size, 0)
    and are_filled(@cards.is_same, 0, max_hand_size, 0)
    and are_filled(@ranks.can_wrap, 0, max_hand_size, 0)
    and are_filled(@ranks.in_suit, 1, max_hand_size, u64.max_value())
}

pub fn Sorted.new() -> Sorted {
  claim result.is_blank()

  var sorted = Sorted { ranks: Links {}, cards: Links {} }
  sorted.ranks.in_suit[1..].fill(all_hands)
  sorted
}

// In these, `keys` is a sorted hand, as src/rules.stet numbers its cards.
pub spec fn is_same_at(keys: [Int], at: Int) -> Bool {
  0 < at < keys.size and keys[at] == keys[at - 1]
}

pub spec fn is_next_at(keys: [Int], at: Int) -> Bool {
  0 < at < keys.size and keys[at] == keys[at - 1] + 1
}

pub spec fn in_suit_at(keys: [Int], at: Int) -> Bool {
  0 < at < keys.size and keys[at] / 256 == keys[at - 1] / 256
}

// The place of the first card in this one's suit.
pub spec fn suit_start(keys: [Int], at: Int) -> Int {
  require 0 <= at < keys.size
  claim 0 <= result <= at, keys[result] / 256 == keys[at] / 256, not in_suit_at(keys, result)

  if in_suit_at(keys, at) { suit_start(keys, at - 1) } else { at }
}

// If a suit has several copies of the top rank, only the last has to be marked.
pub spec fn marks_wrap(is_marked: Bool, keys: [Int], at: Int, top_rank: Int) -> Bool {
  require 0 <= at < keys.size

  wraps = at > 0 and keys[at] - keys[suit_start(keys, at)] == top_rank
  if is_marked { wraps } else { not wraps or in_suit_at(keys, at + 1) }
}

// This bit of the planes tells the truth about the sorted hand.
pub spec fn Links.show(self, game: Game, word: Word, bit: Int, keys: [Int]) -> Bool {
  opaque

  keys.size <= max_hand_size
    and (every at in 0..keys.size { has_bit(@is_same[at][word], bit) == is_same_at(keys, at) })
    and (every at in 0..keys.size { has_bit(@is_next[at][word], bit) == is_next_at(keys, at) })
    and (every at in 0..keys.size { has_bit(@in_suit[at][word], bit) == in_suit_at(keys, at) })
    and (game.wrap == :no or every at in 0..keys.size {
      marks_wrap(has_bit(@can_wrap[at][word], bit), keys, at, game.ranks.size - 1)
    })
}

// This bit tells the truth about the hand, in each order that the game needs.
pub spec fn Sorted.shows(self, game: Game, word: Word, bit: Int, hand: [Card]) -> Bool {
  opaque

  (not game.needs_rank_order() or @ranks.show(game, word, bit, ascending(keys_for(:set, hand))))
    and (not game.needs_suit_order()
      or @cards.show(game, word, bit, ascending(keys_for(:suited_set, hand))))
}

pub spec fn Sorted.shows_a_deal(self, game: Game, word: Word, bit: Int) -> Bool {
  opaque

  any hand: Hand {
    game.can_deal(hand.cards) and @shows(game, word, bit, hand.cards)
  }
}

// Below `end`, each level's first `width` words show hands from the game's deck.
pub spec fn Sorted.is_dealt(self, game: Game, end: Int, width: Int) -> Bool {
  every word in 0..words {
    every bit in 0..64 {
      word >= end or word % stretches >= width or @shows_a_deal(game, word, bit)
    }
  }
}
