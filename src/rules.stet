// What it means for a hand to hold a combination, as README.md says it, with no sorting. The plain
// version and the vector code are each proved to agree with this, and neither runs any of it.
import ./game { Card, Combination, Game, Part, Shape, Wrap, joker }

// A number for each card, which says as much about it as this shape looks at.
pub spec fn keys_for(shape: Shape, hand: [Card]) -> [Int] {
  match shape {
    :set | :run => hand.map(card => Int(card.rank))
    :flush => hand.map(card => Int(card.suit))
    :suited_set | :suited_run => hand.map(card => 256 * Int(card.suit) + Int(card.rank))
  }
}

// How many different keys come up at least `size` times. Each is counted as it gets there.
pub spec fn groups(keys: [Int], size: Int) -> Int {
  claim result >= 0

  last = keys.last() else return 0
  groups(keys[..keys.size - 1], size) + Int(keys.count_of(last) == size)
}

// The suit has all the ranks in `from..to`.
pub spec fn has_ranks(keys: [Int], suit: Int, from: Int, to: Int) -> Bool {
  every key in 256 * suit + from..256 * suit + to { keys.has(key) }
}

// The suit has a run that goes up from `start`, and on from the lowest rank if it passes the top.
pub spec fn has_run_from(
  keys: [Int],
  ranks: Int,
  wrap: Wrap,
  suit: Int,
  start: Int,
  size: Int,
) -> Bool {
  if start + size <= ranks { return has_ranks(keys, suit, start, start + size) }
  may_wrap = wrap == :around or (wrap == :ace and start == ranks - 1)
  may_wrap
    and size <= ranks
    and has_ranks(keys, suit, start, ranks)
    and has_ranks(keys, suit, 0, start + size - ranks)
}

pub spec fn has_run(keys: [Int], ranks: Int, wrap: Wrap, size: Int) -> Bool {
  any key in keys { has_run_from(keys, ranks, wrap, key / 256, key % 256, size) }
}

// How many groups of this shape have at least `size` cards. Only one run counts.
pub spec fn times_held(game: Game, hand: [Card], shape: Shape, size: Int) -> Int {
  opaque

  keys = keys_for(shape, hand)
  if shape is :run | :suited_run {
    Int(has_run(keys, game.ranks.size, game.wrap, size))
  } else {
    groups(keys, size)
  }
}

// How many parts need a group that would do for this one, including itself.
pub spec fn rivals(parts: [Part], part: Part) -> Int {
  parts.count(other => other.shape == part.shape and other.size >= part.size)
}

// Each part can have a group of its own.
pub spec fn holds(game: Game, hand: [Card], combination: Combination) -> Bool {
  opaque

  every part in combination.parts {
    times_held(game, hand, part.shape, part.size) >= rivals(combination.parts, part)
  }
}

pub spec data Hand { cards: List<Card> }

// `swapped` is the hand with each wild card swapped for one real card that the deck has.
pub spec fn is_swap(game: Game, hand: [Card], swapped: [Card]) -> Bool {
  swapped.size == hand.size and every at in 0..hand.size {
    if game.is_wild(hand[at]) {
      swapped[at] != joker and game.deck.has(swapped[at])
    } else {
      swapped[at] == hand[at]
    }
  }
}

// The hand's wild cards, if it has any, can be chosen so that it holds the combination.
pub spec fn can_hold(game: Game, hand: [Card], combination: Combination) -> Bool {
  opaque

  any swapped: Hand {
    is_swap(game, hand, swapped.cards) and holds(game, swapped.cards, combination)
  }
}

pub spec fn are_listed(game: Game, hand: [Card]) -> Bool {
  every card in hand { card.rank < game.ranks.size }
}

pub proof fn dealt_cards_are_listed(game: Game, hand: [Card]) {
  require game.can_deal(hand), game.lacks_wild_cards()
  claim hand.size == game.hand_size,
    are_listed(game, hand),
    every card in hand { game.deck.has(card) }
}

// So the code that knows nothing of wild cards is right for a hand that has none.
pub proof fn real_hand_is_its_only_swap(game: Game, hand: [Card], combination: Combination) {
  require every card in hand { not game.is_wild(card) }
  claim can_hold(game, hand, combination) == holds(game, hand, combination)
}

// Making more cards wild takes no combination away from any hand, so it lowers no count.
pub proof fn more_wild_cards_never_hurt(
  game: Game,
  wilder: Game,
  hand: [Card],
  combination: Combination,
) {
  require identical(wilder, Game { ..game, wild: wilder.wild }), wilder.wild.has_all(game.wild)
  require game.can_deal(hand)
  claim wilder.can_deal(hand)
  claim if can_hold(game, hand, combination) { can_hold(wilder, hand, combination) }
}

proof fn groups_without(keys: [Int], at: Int, size: Int) {
  require 0 <= at < keys.size
  decreases keys.size
  claim groups(keys, size) == groups(keys.without(at), size) + Int(keys.count_of(keys[at]) == size)

  front = keys[..keys.size - 1]
  if at < front.size { groups_without(front, at, size) }
}

pub proof fn groups_ignore_order(keys: [Int], others: [Int], size: Int) {
  require is_permutation(keys, others)
  decreases keys.size
  claim groups(keys, size) == groups(others, size)

  if keys.last() is some(last) and others.find(last) is some(at) {
    groups_without(others, at, size)
    groups_ignore_order(keys[..keys.size - 1], others.without(at), size)
  }
}

// The first `end` keys are a whole group.
pub proof fn first_group(keys: [Int], end: Int, size: Int) {
  require 1 <= size, 0 <= end <= keys.size
  require every at in 0..keys.size { (keys[at] == keys[0]) == (at < end) }
  decreases keys.size
  claim groups(keys, size) == Int(end >= size) + groups(keys[end..], size)

  if keys.last() is some(last) {
    first_group(keys[..keys.size - 1], min(end, keys.size - 1), size)
    if end < keys.size { prove keys[..end].count_of(last) == 0 }
  }
}
