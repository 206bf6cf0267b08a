// The plain version, which sorts and inspects each hand alone. It defines what a hand holds, and
// the vector code is checked against it, so the two must share none of their logic. The exception
// is the search for what wild cards stand for, which the vector code needs for some mixes of parts.
part proofs/plain

import ./game { Card, Combination, Game, Part, Shape, max_hand_size }
import ./lists
import ./rules { keys_for }
import ./stock { Stock }
import ./swaps
import ./tally { Sightings, Tally }

// Cards with the same key are in the same group.
fn group_key(shape: Shape, card: Card) -> Int {
  match shape {
    :set | :run => card.rank
    :flush => card.suit
    :suited_set | :suited_run => Int(card.suit) * 256 + card.rank
  }
}

// Returns the sizes of the hand's groups, largest first.
fn group_sizes(hand: [Card], shape: Shape) -> List<Int> {
  claim is_descending(result)
  claim every size in 1..=max_hand_size {
    at_least(result, size) == rules.groups(keys_for(shape, hand), size)
  }

  sorted = hand.sorted_by(card => group_key(shape, card))
  sizes = sorted.chunks_by(card => group_key(shape, card)).map(group => group.size)
  prove every size in 1..=max_hand_size {
    at_least(sizes, size) == rules.groups(keys_for(shape, hand), size)
  } by {
    sorting_finds_groups(hand, sorted, shape, size)
  }

  sizes.sorted_by(size => -size)
}

fn has_rank(hand: [Card], shape: Shape, first: Card, rank: Int) -> Bool {
  proved require shape is :run | :suited_run, 0 <= rank < 256
  claim result == keys_for(shape, hand).has(256 * suit_for(shape, first) + rank)

  hand.any(other => other.rank == rank and (shape == :run or other.suit == first.suit))
}

// Walks up from a card's rank for as long as the next rank is there too.
fn run_length(game: Game, hand: [Card], shape: Shape, first: Card) -> Int {
  proved require shape is :run | :suited_run, hand.has(first), first.rank < game.ranks.size
  claim every size in 1..=max_hand_size {
    (result >= size) == starts_run(game, hand, shape, first, size)
  }

  top = game.ranks.size - 1
  var rank = Int(first.rank), length = 1
  while length < game.ranks.size {
    invariant 1 <= length <= game.ranks.size, starts_run(game, hand, shape, first, length)
    invariant rank
      == first.rank
        + length
        - 1
        - (if first.rank + length > game.ranks.size { game.ranks.size } else { 0 })

    may_pass_top = match game.wrap {
      :no => false
      :ace => length == 1
      :around => true
    }

    if rank == top and not may_pass_top { break }
    rank = if rank == top { 0 } else { rank + 1 }
    if not has_rank(hand, shape, first, rank) { break }
    length += 1
  }

  length
}

fn longest_run(game: Game, hand: [Card], shape: Shape) -> Int {
  proved require shape is :run | :suited_run, rules.are_listed(game, hand)
  claim every size in 1..=max_hand_size {
    (result >= size) == rules.has_run(keys_for(shape, hand), game.ranks.size, game.wrap, size)
  }

  var longest = 0
  for at, card in hand {
    invariant every size in 1..=max_hand_size {
      (longest >= size) == any done in 0..at { starts_run(game, hand, shape, hand[done], size) }
    }

    longest = max(longest, run_length(game, hand, shape, card))
  }

  longest
}

// Returns the sizes of the hand's groups of this shape, largest first. Only its longest run counts.
fn sizes_held(game: Game, hand: [Card], shape: Shape) -> List<Int> {
  proved require rules.are_listed(game, hand)
  claim are_sizes_held(game, hand, shape, result)

  match shape {
    :set | :flush | :suited_set => group_sizes(hand, shape)
    :run | :suited_run => [longest_run(game, hand, shape)]
  }
}

fn holds_shape(game: Game, hand: [Card], all_parts: [Part], shape: Shape) -> Bool {
  proved require rules.are_listed(game, hand)
  claim result == has_parts(game, hand, all_parts, shape)

  parts = all_parts.filter(part => part.shape == shape).sorted_by(part => -part.size)
  if parts.is_empty() { return true }

  // The largest part gets the largest group, the next part gets the next group, and so on.
  sizes = sizes_held(game, hand, shape)
  proof largest_first_is_best(game, hand, all_parts, shape, parts, sizes)
  sizes.size >= parts.size and every at in 0..parts.size { sizes[at] >= parts[at].size }
}

pub fn holds(game: Game, hand: [Card], combination: Combination) -> Bool {
  require hand.all(card => card.rank < game.ranks.size)
  claim result == rules.holds(game, hand, combination)

  Shape.all.all(shape => holds_shape(game, hand, combination.parts, shape))
}

// Returns the hand with its wild cards swapped for these cards, in order.
fn swap_in(game: Game, stock: Stock, hand: [Card], cards: [Card]) -> List<Card> {
  proved require stock.is_from(game)
  claim rules.is_swap(game, hand, result)

  var swapped = copy hand, used = 0
  for at, card in hand {
    if not game.is_wild(card) { continue }
    if not stock.has(cards[used]) { panic("a wild card stands for one that the deck lacks") }
    swapped[at] = cards[used]
    used += 1
  }

  swapped
}

// Whether the hand's wild cards, if it has any, can be chosen so that it holds the combination.
pub fn can_hold(game: Game, stock: Stock, hand: [Card], combination: Combination) -> Bool {
  proved require stock.is_from(game)

  // No hand is credited with what it can't hold.
  // - With wild cards, that's checked on every call.
  claim if result { rules.can_hold(game, hand, combination) }

  // Without them, none is missed either.
  claim if not hand.any(card => game.is_wild(card)) {
    result == rules.can_hold(game, hand, combination)
  }

  real = hand.filter(card => not game.is_wild(card))
  if real.size == hand.size { return holds(game, hand, combination) }

  cards = swaps.find(stock, combination.parts, real, hand.size - real.size) else return false
  swapped = swap_in(game, stock, hand, cards)
  if not holds(game, swapped, combination) {
    panic("the wild cards that were found don't make the combination")
  }

  true
}

// Whether `now` is `before` with one more hand, which becomes the example if it's the first holder.
spec fn adds_hand(now: Sightings, before: Sightings, hand: [Card], is_held: Bool) -> Bool {
  now.count == before.count + Int(is_held)
    and if is_held and before.example is none {
      now.example is some(example) and is_permutation(example, hand)
    } else {
      now.example == before.example
    }
}

pub fn add_hand(game: Game, stock: Stock, hand: [Card], edit tally: Tally) {
  require tally.sightings.size == game.combinations.size
  proved require game.can_deal(hand), stock.is_from(game)
  claim tally.sightings.size == game.combinations.size

  // A hand with no wild card counts toward just the combinations that it holds, and is an example
  // of no others.
  claim every at, combination in game.combinations {
    hand.any(card => game.is_wild(card))
      or adds_hand(
        tally.sightings[at],
        (old tally.sightings)[at],
        hand,
        rules.holds(game, hand, combination),
      )
  }

  // No hand counts toward a combination that it can't hold, or toward any twice.
  claim every at, combination in game.combinations {
    (now, before) = (tally.sightings[at], (old tally.sightings)[at])
    adds_hand(now, before, hand, false)
      or (adds_hand(now, before, hand, true) and rules.can_hold(game, hand, combination))
  }

  spec before = tally.sightings
  has_wild_card = hand.any(card => game.is_wild(card))
  var has_scored = false
  for at, combination in game.combinations {
    invariant tally.sightings.size == before.size

    is_held = if has_wild_card {
      can_hold(game, stock, hand, combination)
    } else {
      holds(game, hand, combination)
    }

    if not is_held { continue }
    has_scored = true
    edit seen = tally.sightings[at]
    seen.count += 1
    if seen.example is none { seen.example = hand.sorted() }
  }

  tally.deals += 1
  if not has_scored { tally.scoreless += 1 }
}
