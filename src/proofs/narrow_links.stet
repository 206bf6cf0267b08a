// Why the differences between sorted bytes tell how a hand's cards follow each other.
part of narrow

// Each bit says whether its lane's key is from `least` to `most` above the one before.
spec fn marks_steps(mask: u64, keys: Hands, at: Int, least: Int, most: Int) -> Bool {
  require 1 <= at < max_hand_size

  every k in 0..64 {
    has_bit(mask, k) == (least <= keys[at][k] -% keys[at - 1][k] <= most)
  }
}

spec fn are_steps_marked(links: Links, word: Word, keys: Hands, end: Int, top_rank: u8) -> Bool {
  require end <= max_hand_size

  (every at in 1..end { marks_steps(links.is_next[at][word], keys, at, 1, 1) })
    and every at in 1..end { marks_steps(links.in_suit[at][word], keys, at, 0, top_rank) }
}

spec fn first_in_suit(keys: Hands, at: Int, k: Int, top_rank: u8) -> u8 {
  require 0 <= at < max_hand_size, 0 <= k < 64

  if at > 0 and keys[at][k] -% keys[at - 1][k] <= top_rank {
    first_in_suit(keys, at - 1, k, top_rank)
  } else {
    keys[at][k]
  }
}

spec fn marks_wraps(mask: u64, keys: Hands, at: Int, top_rank: u8) -> Bool {
  require 1 <= at < max_hand_size

  every k in 0..64 {
    has_bit(mask, k) == (keys[at][k] -% first_in_suit(keys, at, k, top_rank) == top_rank)
  }
}

spec fn Deck.can_link(self, links: Links) -> Bool {
  links.start_empty() and (@has_equal_keys or block.are_filled(links.is_same, 0, max_hand_size, 0))
}

spec fn Deck.can_link_ranks(self, links: Links) -> Bool {
  links.start_empty()
    and block.are_filled(links.can_wrap, 0, @hand_size - 1, 0)
    and block.are_filled(links.in_suit, 1, max_hand_size, u64.max_value())
}

// The planes that this deck never writes have what they'd have for any of its hands.
pub spec fn Deck.can_fill(self, sorted: Sorted) -> Bool {
  opaque

  claim if sorted.is_blank() { result }

  if @needs_suits {
    @can_link(sorted.cards) and @can_link_ranks(sorted.ranks)
  } else {
    @can_link(sorted.ranks)
  }
}

spec fn Deck.has_dealt(self, levels: Int, sorted: Sorted) -> Bool {
  @can_fill(sorted) and sorted.is_dealt(@game, levels * vectors, stretches)
}

spec fn Deck.can_sort(self, drawn: Drawn, level: Level, sorted: Sorted) -> Bool {
  are_in_bounds(@game, drawn) and @has_dealt(level, sorted)
}

spec fn Deck.is_linked(self, keys: Hands, word: Word, links: Links) -> Bool {
  opaque

  are_steps_marked(links, word, keys, @hand_size, @top_rank)
    and (not @has_equal_keys
      or every at in 1..@hand_size { marks_steps(links.is_same[at][word], keys, at, 0, 0) })
    and (not @wraps
      or every at in 1..@hand_size { marks_wraps(links.can_wrap[at][word], keys, at, @top_rank) })
}

spec fn Deck.are_ranks_linked(self, keys: Hands, word: Word, links: Links) -> Bool {
  opaque

  (every at in 1..@hand_size { marks_steps(links.is_same[at][word], keys, at, 0, 0) })
    and (every at in 1..@hand_size { marks_steps(links.is_next[at][word], keys, at, 1, 1) })
    and (not @wraps or @hand_size == 1 or every k in 0..64 {
      has_bit(links.can_wrap[@hand_size - 1][word], k)
        == (keys[@hand_size - 1][k] -% keys[0][k] == @top_rank)
    })
}

spec fn is_mask(rank_bits: u8) -> Bool { rank_bits is 1 | 3 | 7 | 15 | 31 | 63 | 127 | 255 }

spec fn rank_of(key: Int, rank_bits: u8) -> Int {
  opaque

  key % (rank_bits + 1)
}

spec fn ranks_of(keys: [Int], rank_bits: u8) -> [Int] { keys.map(key => rank_of(key, rank_bits)) }

// The key as src/rules.stet has it, with 256 for each suit.
spec fn widened(key: Int, rank_bits: u8) -> Int {
  opaque

  256 * (key / (rank_bits + 1)) + key % (rank_bits + 1)
}

proof fn masking_leaves_ranks(keys: Hands, ranks: Hands, size: HandSize, k: Int, rank_bits: u8) {
  require is_mask(rank_bits),
    0 <= k < 64,
    every at in 0..size { ranks[at][k] == (keys[at][k] & rank_bits) }
  claim byte_lane(ranks, size, k) == ranks_of(byte_lane(keys, size, k), rank_bits)

  prove every at in 0..size { ranks[at][k] == rank_of(keys[at][k], rank_bits) }
}

// Keys of one suit are as far apart as their ranks, and those of two suits are further than any
// are.
spec fn Deck.are_spaced(self, low: Int, high: Int) -> Bool {
  (wide_low, wide_high) = (widened(low, @rank_bits), widened(high, @rank_bits))
  if wide_low / 256 == wide_high / 256 {
    wide_high - wide_low == high - low and high - low <= @top_rank
  } else {
    wide_high - wide_low > 1 and high - low > @top_rank + 1
  }
}

proof fn keys_are_spaced(deck: Deck, low: Int, high: Int) {
  require 0 <= low <= high <= 255
  require rank_of(low, deck.rank_bits) <= deck.top_rank,
    rank_of(high, deck.rank_bits) <= deck.top_rank
  claim deck.are_spaced(low, high)
}

spec fn Deck.wide_keys(self, hand: [Card]) -> [Int] {
  keys_for(if @needs_suits { :suited_set } else { :set }, hand)
}

proof fn keys_come_apart(deck: Deck, hand: [Card]) {
  require deck.game.can_deal(hand)

  spec bytes = ascending(deck.keys_of(hand))
  claim is_permutation(ranks_of(bytes, deck.rank_bits), keys_for(:set, hand))
  claim is_permutation(bytes.map(key => widened(key, deck.rank_bits)), deck.wide_keys(hand))
  claim every key in bytes { rank_of(key, deck.rank_bits) <= deck.top_rank }

  rules.dealt_cards_are_listed(deck.game, hand)
  keys = deck.keys_of(hand)
  prove every at in 0..hand.size {
    rank_of(keys[at], deck.rank_bits) == hand[at].rank
      and widened(keys[at], deck.rank_bits) == deck.wide_keys(hand)[at]
  }

  prove ranks_of(keys, deck.rank_bits) == keys_for(:set, hand)
  prove keys.map(key => widened(key, deck.rank_bits)) == deck.wide_keys(hand)
}

proof fn widening_keeps_order(deck: Deck, keys: Hands, k: Int, hand: [Card]) {
  require 0 <= k < 64,
    deck.game.can_deal(hand),
    byte_lane(keys, deck.hand_size, k) == ascending(deck.keys_of(hand))

  spec wide = ascending(deck.wide_keys(hand))
  claim wide.size == deck.hand_size,
    every at in 0..deck.hand_size { wide[at] == widened(keys[at][k], deck.rank_bits) }
  claim every at in 0..deck.hand_size {
    every earlier in 0..at {
      keys[earlier][k] <= keys[at][k] and deck.are_spaced(keys[earlier][k], keys[at][k])
    }
  }

  keys_come_apart(deck, hand)
  bytes = ascending(deck.keys_of(hand))
  prove every at in 0..deck.hand_size {
    every earlier in 0..at { deck.are_spaced(bytes[earlier], bytes[at]) }
  } by {
    keys_are_spaced(deck, bytes[earlier], bytes[at])
  }

  lists.only_one_order(deck.wide_keys(hand), bytes.map(key => widened(key, deck.rank_bits)))
}

proof fn no_equal_keys(deck: Deck, hand: [Card]) {
  require deck.game.can_deal(hand), not deck.has_equal_keys
  claim ascending(deck.keys_of(hand)).all_distinct(key => key)

  rules.dealt_cards_are_listed(deck.game, hand)
  prove deck.keys_of(hand).all_distinct(key => key)
}

proof fn first_order_is_shown(
  deck: Deck,
  keys: Hands,
  word: Word,
  k: Int,
  links: Links,
  hand: [Card],
) {
  require 0 <= k < 64,
    deck.game.can_deal(hand),
    byte_lane(keys, deck.hand_size, k) == ascending(deck.keys_of(hand))
  require deck.can_link(links), deck.is_linked(keys, word, links)
  claim links.show(deck.game, word, k, ascending(deck.wide_keys(hand)))

  wide = ascending(deck.wide_keys(hand))
  widening_keeps_order(deck, keys, k, hand)
  if not deck.has_equal_keys {
    no_equal_keys(deck, hand)
    prove every at in 1..wide.size { keys[at][k] != keys[at - 1][k] }
  }

  prove every at in 1..wide.size {
    block.in_suit_at(wide, at) == (keys[at][k] -% keys[at - 1][k] <= deck.top_rank)
  }

  prove every at in 0..wide.size {
    first_in_suit(keys, at, k, deck.top_rank) == keys[block.suit_start(wide, at)][k]
  }
}

proof fn rank_order_is_shown(deck: Deck, ranks: Hands, word: Word, k: Int, links: Links) {
  require 0 <= k < 64, lists.is_ascending(byte_lane(ranks, deck.hand_size, k))
  require deck.can_link_ranks(links), deck.are_ranks_linked(ranks, word, links)
  claim links.show(deck.game, word, k, byte_lane(ranks, deck.hand_size, k))
}

proof fn both_orders_are_shown(
  deck: Deck,
  keys: Hands,
  ranks: Hands,
  word: Word,
  k: Int,
  sorted: Sorted,
  hand: [Card],
) {
  require 0 <= k < 64,
    deck.game.can_deal(hand),
    byte_lane(keys, deck.hand_size, k) == ascending(deck.keys_of(hand))
  require deck.can_fill(sorted),
    deck.is_linked(keys, word, if deck.needs_suits { sorted.cards } else { sorted.ranks })
  require if deck.needs_both_sorts {
    deck.are_ranks_linked(ranks, word, sorted.ranks)
      and byte_lane(ranks, deck.hand_size, k)
        == ascending(ranks_of(byte_lane(keys, deck.hand_size, k), deck.rank_bits))
  }

  claim sorted.shows(deck.game, word, k, hand)

  first_order_is_shown(
    deck,
    keys,
    word,
    k,
    if deck.needs_suits { sorted.cards } else { sorted.ranks },
    hand,
  )
  if deck.needs_both_sorts {
    keys_come_apart(deck, hand)
    lists.only_one_order(keys_for(:set, hand), byte_lane(ranks, deck.hand_size, k))
    rank_order_is_shown(deck, ranks, word, k, sorted.ranks)
  }
}

proof fn word_is_dealt(game: Game, drawn: Drawn, word: Word, sorted: Sorted, before: Sorted) {
  require are_in_bounds(game, drawn),
    sorted.differs_only_in(before, word),
    before.is_dealt(game, word, stretches)
  require every k in 0..64 {
    sorted.shows(game, word, k, hand_of(game, drawn, word % vectors, k))
  }

  claim sorted.is_dealt(game, word + 1, stretches)

  prove every k in 0..64 { sorted.shows_a_deal(game, word, k) } by {
    hand_is_from_deck(game, drawn, word % vectors, k)
  }

  block.one_more_word(sorted, before, game, word, stretches)
}
