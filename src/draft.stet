// A hand that the search has partly chosen: what it holds so far, and what its parts still lack.
import ./game { Aspect, Card, HandSize, Part, aspect_of, joker, max_hand_size }
import ./packing { Key, key_for, key_of, suit_bits }

// The keys of the ranks, the suits or the cards that a hand has so far.
pub type Held {
  // A joker's key fills the places past `size`. No real card has its rank or its suit, so `count`
  // and `filled_steps` can read every place, which lets them use vectors.
  padded: [Key; max_hand_size] = [key_of(joker); max_hand_size],
  pub readonly size: Int = 0,
}

pub fn Held.keys(self) -> [Key] { @padded[..@size] }

pub fn Held.count(self, key: Key) -> Int {
  var count: Key = 0
  for held in @padded { count += Key(held == key) }
  count
}

// Each key once, with the largest groups first.
pub fn Held.groups(self) -> List<Key> {
  var groups = List<Key>()
  for key in @keys() { groups.push_unique(key) }
  if groups.size < @size { groups.sort_by(key => -@count(key)) }
  groups
}

// Has a bit for each of the first `size` steps up from `start` that comes to a key that's held. The
// steps go round past the last of the game's `ranks`.
pub fn Held.filled_steps(self, start: Key, size: HandSize, ranks: Int) -> u32 {
  var filled: u32 = 0
  turn = u8(ranks)
  for key in @padded {
    steps = i32(key) - i32(start) + (if key < start { i32(turn) } else { 0 })
    bit = if 0 <= steps < i32(size) { u32(1) << steps } else { 0 }
    filled |= if (key & suit_bits) == (start & suit_bits) { bit } else { 0 }
  }

  filled
}

// What the sets, the flushes or the suited sets still lack.
pub type Lacking {
  groups: [u8; max_hand_size] = [0; max_hand_size],  // `groups[n]` more, with more than n cards
  pub readonly repeats: Int = 0,                     // the sum of `groups[1..]`
}

// How many cards have to bring in a key that the hand lacks. The `repeats` have one that's there
// by then.
pub fn Lacking.new_keys(self) -> Int { @groups[0] }

fn Lacking.ask_for_group(edit self, size: HandSize) {
  for n in 0..size { @groups[n] += 1 }
  @repeats += size - 1
}

// A card has joined a group that `had` this many.
fn Lacking.cross_off(edit self, had: Int) {
  is_needed = @groups[had] > 0
  @groups[had] -= u8(is_needed)
  @repeats -= Int(is_needed & (had > 0))
}

// Both are by aspect. The hand's real cards come first in each `Held`, and then the wild cards that
// have been given a card, a rank or a suit.
pub type Draft { all_held: [Held; 3], all_lacking: [Lacking; 3] }

pub fn Draft.new(parts: [Part], real: [Card]) -> Draft {
  var draft = Draft { all_held: [Held {}; 3], all_lacking: [Lacking {}; 3] }
  for part in parts {
    if not part.shape.is_run() {
      draft.all_lacking[Int(aspect_of(part.shape))].ask_for_group(part.size)
    }
  }

  for card in real { draft.add_card(card, 1) }
  draft
}

pub fn Draft.held(self, aspect: Aspect) -> read Held { @all_held[Int(aspect)] }

pub fn Draft.lacking(self, aspect: Aspect) -> read Lacking { @all_lacking[Int(aspect)] }

// Adds the key for just one aspect. A separate loop for the keys would slow the hardest mixes.
pub fn Draft.add_key(edit self, aspect: Aspect, key: Key, copies: Int) {
  edit held = @all_held[Int(aspect)]
  had = held.count(key)
  for added in 0..copies {
    @all_lacking[Int(aspect)].cross_off(had + added)
    held.padded[held.size + added] = key
  }

  held.size += copies
}

// Most calls add one copy, and they're far quicker if this is inlined.
pub inline fn Draft.add_card(edit self, card: Card, copies: Int) {
  for aspect in Aspect.all { @add_key(aspect, key_for(aspect, card), copies) }
}
