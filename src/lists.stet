// Words for claims about lists, and facts about them.

pub spec fn is_ascending(keys: [Int]) -> Bool {
  every later in 0..keys.size {
    every earlier in 0..later { keys[earlier] <= keys[later] }
  }
}

spec fn inserted(keys: [Int], key: Int) -> [Int] {
  claim result.size == keys.size + 1
  claim is_permutation(result, keys + [key])
  claim if is_ascending(keys) { is_ascending(result) }
  claim if is_ascending(keys) {
    every item in result { item <= max(key, keys.last() else key) }
  }

  last = keys.last() else return [key]
  if last <= key { keys + [key] } else { inserted(keys[..keys.size - 1], key) + [last] }
}

// The keys in order, from the smallest up.
pub spec fn ascending(keys: [Int]) -> [Int] {
  opaque

  claim result.size == keys.size, is_ascending(result), is_permutation(result, keys)

  last = keys.last() else return []
  inserted(ascending(keys[..keys.size - 1]), last)
}

pub proof fn only_one_order(keys: [Int], sorted: [Int]) {
  require is_permutation(sorted, keys), every at in 1..sorted.size { sorted[at - 1] <= sorted[at] }
  claim sorted == ascending(keys)

  permutation_sorted(ascending(keys), sorted, (a, b) => a < b)
}

// The hand has no more copies of anything than the deck does.
pub spec fn comes_from<T: Exact>(hand: [T], deck: [T]) -> Bool {
  every item in hand { hand.count_of(item) <= deck.count_of(item) }
}

// Different positions can't give more copies than the deck has. Each step crosses the last card out
// of the deck.
proof fn few_enough_copies<T: Exact>(hand: [T], deck: [T], positions: [Int], item: T) {
  require positions.size == hand.size, positions.all_distinct(position => position)
  require every at in 0..hand.size {
    0 <= positions[at] < deck.size and identical(hand[at], deck[positions[at]])
  }

  decreases hand.size
  claim hand.count_of(item) <= deck.count_of(item)

  if positions.last() is some(last) {
    moved = positions[..hand.size - 1].map(position => position - Int(position > last))
    few_enough_copies(hand[..hand.size - 1], deck.without(last), moved, item)
  }
}

pub proof fn no_extra_copies<T: Exact>(hand: [T], deck: [T], positions: [Int]) {
  require positions.size == hand.size, positions.all_distinct(position => position)
  require every at in 0..hand.size {
    0 <= positions[at] < deck.size and identical(hand[at], deck[positions[at]])
  }

  claim comes_from(hand, deck)

  prove every item in hand { hand.count_of(item) <= deck.count_of(item) } by {
    few_enough_copies(hand, deck, positions, item)
  }
}
