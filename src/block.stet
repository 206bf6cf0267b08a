// The hands that are counted together. A fact about each of them takes one bit, so one vector
// instruction reasons about 512 hands.
import ./batch { lanes }
import ./game { max_hand_size }

// Each stretch of deals has a generator of its own, so that stretches can be dealt side by side and
// on any core. Changing this changes what a seed deals.
pub const stretch_size = 256 * lanes

// A block has `depth` batches in a row from each of `stretches` stretches in a row.
pub const stretches = 8
pub const depth = 4
pub const words = depth * stretches

pub type Level = Int where 0 <= it < depth
pub type Word = Int where 0 <= it < words

// A bit for each hand. Each level of batches has `stretches` words, and whichever module sorts the
// hands says which bit in those is whose.
pub type Plane = [u64; words]
pub type Planes = [Plane; max_hand_size]

pub const no_hands: Plane = [0; words]
pub const all_hands: Plane = [u64.max_value(); words]

pub fn empty_planes() -> Planes { [no_hands; max_hand_size] }

// How each card of a sorted hand follows the one before it, which is all that counting needs.
// Nothing comes before card 0, so its planes stay empty.
pub data Links {
  is_same: Planes = empty_planes(),
  is_next: Planes = empty_planes(),   // It's one rank higher, in the same suit.
  in_suit: Planes = empty_planes(),   // It has the same suit.
  can_wrap: Planes = empty_planes(),  // It has the top rank, and its suit also has the lowest.
}

// A block's hands, sorted in both ways.
pub data Sorted {
  ranks: Links,  // by rank alone, as if every card were of one suit
  cards: Links,  // by suit and then by rank
}

pub fn Sorted.new() -> Sorted {
  var sorted = Sorted { ranks: Links {}, cards: Links {} }
  sorted.ranks.in_suit[1..].fill(all_hands)
  sorted
}
