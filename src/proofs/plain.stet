// Why the plain version agrees with src/rules.stet.
part of plain

spec fn is_descending(sizes: [Int]) -> Bool {
  every later in 0..sizes.size {
    every earlier in 0..later { sizes[earlier] >= sizes[later] }
  }
}

spec fn at_least(sizes: [Int], size: Int) -> Int { sizes.count(other => other >= size) }

proof fn chunks_are_groups(sorted: [Card], shape: Shape, size: Int) {
  require 1 <= size, lists.is_ascending(sorted.map(card => group_key(shape, card)))
  decreases sorted.size
  claim sorted.chunks_by(card => group_key(shape, card)).count(group => group.size >= size)
    == rules.groups(sorted.map(card => group_key(shape, card)), size)

  if sorted.size > 0 {
    keys = sorted.map(card => group_key(shape, card))
    unfold sorted.chunks_by(card => group_key(shape, card))
    end = sorted.chunks_by(card => group_key(shape, card))[0].size
    rules.first_group(keys, end, size)
    prove keys[end..] == sorted[end..].map(card => group_key(shape, card))
    chunks_are_groups(sorted[end..], shape, size)
  }
}

proof fn sorting_finds_groups(hand: [Card], sorted: [Card], shape: Shape, size: Int) {
  require 1 <= size,
    is_permutation(sorted, hand),
    lists.is_ascending(sorted.map(card => group_key(shape, card)))
  claim at_least(sorted.chunks_by(card => group_key(shape, card)).map(group => group.size), size)
    == rules.groups(keys_for(shape, hand), size)

  chunks_are_groups(sorted, shape, size)
  prove hand.map(card => group_key(shape, card)) == keys_for(shape, hand)
  rules.groups_ignore_order(sorted.map(card => group_key(shape, card)), keys_for(shape, hand), size)
}

spec fn suit_for(shape: Shape, card: Card) -> Int {
  if shape == :run { 0 } else { card.suit }
}

spec fn starts_run(game: Game, hand: [Card], shape: Shape, first: Card, size: Int) -> Bool {
  keys = keys_for(shape, hand)
  rules.has_run_from(keys, game.ranks.size, game.wrap, suit_for(shape, first), first.rank, size)
}

spec fn are_sizes_held(game: Game, hand: [Card], shape: Shape, sizes: [Int]) -> Bool {
  is_descending(sizes) and every size in 1..=max_hand_size {
    at_least(sizes, size) == rules.times_held(game, hand, shape, size)
  }
}

spec fn has_parts(game: Game, hand: [Card], parts: [Part], shape: Shape) -> Bool {
  opaque

  every part in parts {
    part.shape != shape
      or rules.times_held(game, hand, shape, part.size) >= rules.rivals(parts, part)
  }
}

proof fn large_ones_come_first(sizes: [Int], size: Int) {
  require is_descending(sizes)
  decreases sizes.size
  claim 0 <= at_least(sizes, size) <= sizes.size
  claim every at in 0..sizes.size { (sizes[at] >= size) == (at < at_least(sizes, size)) }

  if sizes.size > 0 { large_ones_come_first(sizes[..sizes.size - 1], size) }
}

proof fn matching_in_order(wanted: [Int], sizes: [Int]) {
  require is_descending(wanted), is_descending(sizes)

  spec fits = sizes.size >= wanted.size and every at in 0..wanted.size { sizes[at] >= wanted[at] }
  spec suffices = every at in 0..wanted.size {
    at_least(sizes, wanted[at]) >= at_least(wanted, wanted[at])
  }

  claim fits == suffices

  prove every at in 0..wanted.size {
    (not fits or at_least(sizes, wanted[at]) >= at_least(wanted, wanted[at]))
      and (not suffices or (at < sizes.size and sizes[at] >= wanted[at]))
  } by {
    large_ones_come_first(sizes, wanted[at])
    large_ones_come_first(wanted, wanted[at])
  }
}

proof fn largest_first_is_best(
  game: Game,
  hand: [Card],
  all_parts: [Part],
  shape: Shape,
  parts: [Part],
  sizes: [Int],
) {
  require is_permutation(parts, all_parts.filter(part => part.shape == shape))
  require is_descending(parts.map(part => Int(part.size))), are_sizes_held(game, hand, shape, sizes)
  claim has_parts(game, hand, all_parts, shape)
    == (sizes.size >= parts.size and every at in 0..parts.size { sizes[at] >= parts[at].size })

  wanted = parts.map(part => Int(part.size))
  matching_in_order(wanted, sizes)
  prove every part in parts { at_least(wanted, part.size) == rules.rivals(all_parts, part) }
}
