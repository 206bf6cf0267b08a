// Why counting the places where a group starts gives the number of groups that src/rules.stet does.
part of counting

// A group of at least `size` cards starts at this one.
spec fn starts_group(links: Planes, word: Word, bit: Int, size: Int, at: Int) -> Bool {
  0 <= at < at + size <= max_hand_size
    and not has_bit(links[at][word], bit)
    and every later in at + 1..at + size { has_bit(links[later][word], bit) }
}

// How many such groups start before card `end`.
spec fn started(links: Planes, word: Word, bit: Int, size: Int, end: Int) -> Int {
  claim result >= 0

  if end <= 0 { return 0 }
  started(links, word, bit, size, end - 1) + Int(starts_group(links, word, bit, size, end - 1))
}

spec fn marks_starts(plane: Plane, links: Planes, size: Int, at: Int) -> Bool {
  opaque

  every word in 0..words {
    every bit in 0..64 {
      has_bit(plane[word], bit) == starts_group(links, word, bit, size, at)
    }
  }
}

spec fn marks_started(plane: Plane, links: Planes, size: Int, end: Int, times: Int) -> Bool {
  opaque

  every word in 0..words {
    every bit in 0..64 {
      has_bit(plane[word], bit) == (started(links, word, bit, size, end) >= times)
    }
  }
}

// What `sweep_times` is counting, and how many it has counted.
spec data Groups { links: Planes, size: Int, times: Int }

// `reached[at]` has the hands where that many groups start by card `first + at`.
spec fn Groups.are_counted(self, reached: Planes, first: Int, width: Int) -> Bool {
  width <= max_hand_size and every at in 0..width {
    marks_started(reached[at], @links, @size, first + at + 1, @times)
  }
}

proof fn groups_are_apart(links: Planes, word: Word, bit: Int, size: Int, at: Int) {
  claim if starts_group(links, word, bit, size, at) {
    started(links, word, bit, size, at) == started(links, word, bit, size, at - size + 1)
  }
}

proof fn groups_take_room(links: Planes, word: Word, bit: Int, size: Int, end: Int, times: Int) {
  require 1 <= size, 0 <= times, end <= times * size
  decreases max(end, 0)
  claim started(links, word, bit, size, end) <= times

  if end > 0 {
    groups_take_room(links, word, bit, size, end - 1, times)
    groups_take_room(links, word, bit, size, end - size, times - 1)
  }
}

proof fn one_more_start(
  groups: Groups,
  at: Int,
  before: Plane,
  earlier: Plane,
  starts: Plane,
  found: Plane,
) {
  spec links = groups.links
  spec size = groups.size
  spec times = groups.times

  require marks_started(before, links, size, at, times + 1), marks_starts(starts, links, size, at)
  require times == 0 or marks_started(earlier, links, size, at - size + 1, times)
  require every word in 0..words {
    found[word]
      == (before[word] | (if times == 0 { starts[word] } else { earlier[word] & starts[word] }))
  }

  claim marks_started(found, links, size, at + 1, times + 1)

  prove every word in 0..words {
    every bit in 0..64 {
      has_bit(found[word], bit) == (started(links, word, bit, size, at + 1) >= times + 1)
    }
  } by {
    groups_are_apart(links, word, bit, size, at)
  }
}

proof fn last_group(keys: [Int], key: Int) {
  require lists.is_ascending(keys), every other in keys { other <= key }
  decreases keys.size
  claim every at in 0..keys.size { (keys[at] == key) == (at >= keys.size - keys.count_of(key)) }

  if keys.size > 0 { last_group(keys[..keys.size - 1], key) }
}

proof fn starts_are_groups(links: Planes, word: Word, bit: Int, size: Int, keys: [Int]) {
  require 1 <= size, keys.size <= max_hand_size, lists.is_ascending(keys)
  require every at in 0..keys.size { has_bit(links[at][word], bit) == block.is_same_at(keys, at) }
  decreases keys.size
  claim started(links, word, bit, size, keys.size - size + 1) == rules.groups(keys, size)

  if keys.last() is some(last) {
    starts_are_groups(links, word, bit, size, keys[..keys.size - 1])
    last_group(keys, last)
    start = keys.size - keys.count_of(last)
    prove 0 <= start < keys.size, not has_bit(links[start][word], bit)
  }
}

spec fn is_sorted_for(game: Game, shape: Shape) -> Bool {
  if shape is :set | :run { game.needs_rank_order() } else { game.needs_suit_order() }
}

spec fn group_links(sorted: Sorted, shape: Shape) -> Planes {
  if shape == :set {
    sorted.ranks.is_same
  } else if shape == :flush {
    sorted.cards.in_suit
  } else {
    sorted.cards.is_same
  }
}

proof fn groups_are_found(
  game: Game,
  sorted: Sorted,
  word: Word,
  bit: Int,
  hand: [Card],
  need: Need,
) {
  require game.lacks_wild_cards(), game.can_deal(hand), sorted.shows(game, word, bit, hand)
  require need.shape is :set | :flush | :suited_set, is_sorted_for(game, need.shape)
  claim started(
    group_links(sorted, need.shape),
    word,
    bit,
    need.size,
    game.hand_size - need.size + 1,
  ) == rules.times_held(game, hand, need.shape, need.size)

  cards = keys_for(:suited_set, hand)
  keys = if need.shape == :flush {
    ascending(cards).map(key => key / 256)
  } else {
    ascending(keys_for(need.shape, hand))
  }

  if need.shape == :flush { prove cards.map(key => key / 256) == keys_for(:flush, hand) }

  starts_are_groups(group_links(sorted, need.shape), word, bit, need.size, keys)
  rules.groups_ignore_order(keys, keys_for(need.shape, hand), need.size)
}
