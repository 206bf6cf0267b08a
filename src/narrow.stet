// Deals and sorts the hands of a deck whose cards fit in bytes, as most decks' do. The deals are
// those of src/dealer.stet.
part proofs/narrow, proofs/narrow_links

import masks
import random
import ./batch { byte_lane, lanes }
import ./block { Level, Links, Planes, Sorted, Word, differ_only_in, stretch_size, stretches }
import ./draws { Bytes, Draws, Generators, Round, vectors }
import ./game { Card, Game, HandSize, aspect_of, max_hand_size }
import ./lists { ascending }
import ./network
import ./rules { keys_for }

// A card's key is `suit * stride + rank`. The stride is a power of two, and at least twice the
// number of ranks, so the difference between two keys tells whether they're of one suit.
pub type Deck {
  pub readonly game: ProofOnly<Game>,
  pages: List<Bytes> where 1 <= it.size <= 4,  // the key at each position
  hand_size: HandSize,
  rank_bits: u8,
  top_rank: u8,
  rounds: List<Round>,
  newest: [u8; max_hand_size],  // the position that each round opens

  // These say which links can matter to the game. The others are left as they are. If suits don't,
  // the keys leave them out, so that the first sort is by rank.
  needs_suits: Bool,
  needs_both_sorts: Bool,
  has_equal_keys: Bool,
  wraps: Bool,
}
  claim @game.lacks_wild_cards(), @hand_size == @game.hand_size, @rounds.size == @hand_size
  claim every round in 0..@hand_size { @newest[round] == @game.deck.size - @hand_size + round }
  claim every round in 0..@hand_size { @rounds[round].bound == @newest[round] + 1 }
  claim are_paged(byte_keys(@game.deck, if @needs_suits { @rank_bits + 1 } else { 0 }), @pages)
  claim is_mask(@rank_bits), @top_rank == @game.ranks.size - 1, 2 * @top_rank < @rank_bits
  claim @needs_suits == @game.needs_suit_order(), @wraps == (@game.wrap != :no)
  claim @needs_both_sorts == (@needs_suits and @game.needs_rank_order())
  claim @has_equal_keys
    or byte_keys(@game.deck, if @needs_suits { @rank_bits + 1 } else { 0 }).all_distinct(key => key)

fn cut_into_pages(keys: [u8]) -> List<Bytes> {
  claim result.size == keys.size.ceil_div(64)
  claim every at in 0..keys.size { result[at / 64][at % 64] == keys[at] }

  var pages = List.filled(keys.size.ceil_div(64), [u8(0); 64])
  for at, key in keys { pages[at / 64][at % 64] = key }

  pages
}

// Returns none if the deck's positions or its keys don't fit in a byte.
pub fn Deck.of(game: Game) -> Deck? {
  proved require game.lacks_wild_cards()
  claim if result is some(deck) { identical(deck.game, game) }

  shapes = game.combinations.flat_map(combination => combination.parts.map(part => part.shape))
  needs_suits = shapes.any(shape => aspect_of(shape) != :rank)
  stride = 2 << (game.ranks.size - 1).bit_width()
  suit_step = if needs_suits { stride } else { 0 }
  if game.deck.size > 255 or (game.suits.size - 1) * suit_step + stride > 256 { return none }

  keys = game.deck.map(card => u8(Int(card.suit) * suit_step + Int(card.rank)))
  var newest = [u8(0); max_hand_size]
  for round in 0..game.hand_size { newest[round] = u8(keys.size - game.hand_size + round) }
  Deck {
    game: proof_only(game),
    pages: cut_into_pages(keys),
    hand_size: game.hand_size,
    rank_bits: u8(stride - 1),
    top_rank: u8(game.ranks.size - 1),
    rounds: newest[..game.hand_size].map(position => Round.new(Int(position) + 1)),
    newest,
    needs_suits,
    needs_both_sorts: needs_suits and shapes.any(shape => aspect_of(shape) == :rank),
    has_equal_keys: Set.of(keys).size < keys.size,
    wraps: game.wrap != :no,
  }
}

// Says how many deals after the block's first this bit's hand comes. Each word is one vector.
pub fn hand_at(word: Word, bit: Int) -> Int {
  draws.stretch_at(bit) * stretch_size + word / vectors * lanes + draws.lane_at(word % vectors, bit)
}

// `hands[at][lane]` belongs to card `at` of that lane's hand. Rows past its size mean nothing.
type Hands = [Bytes; max_hand_size]
type Place = Int where 0 <= it < max_hand_size

// A row of numbers for each round of dealing.
type Drawn = [Draws; max_hand_size]

// Changes a number to `newest` if it's one of the `count` positions from `first` on.
inline fn replace_repeats<count>(edit drawn: Bytes, positions: Hands, first: Int, newest: u8) {
  claim every k in 0..64 {
    if every at in first..first + count { (old drawn)[k] != positions[at][k] } {
      drawn[k] == (old drawn)[k]
    } else {
      drawn[k] == newest
    }
  }

  var taken = [[u8(0); 64]; count]
  for at in 0..count { taken[at] = positions[first + at] }
  for k in 0..64 {
    var is_fresh = true
    for at in 0..count { is_fresh = is_fresh & (drawn[k] != taken[at][k]) }
    drawn[k] = if is_fresh { drawn[k] } else { newest }
  }
}

// One round of Floyd's method: a lane that draws a position that it already has takes the newest
// one instead. Comparisons in one loop take an instruction each, so it makes up to six at a time.
inline fn pick(edit positions: Hands, round: Place, drawn: Bytes, newest: u8) {
  // If the newest position is above those that a lane has, it never gets one twice.
  claim every k in 0..64 {
    if every at in 0..round { (old positions)[at][k] < newest } {
      every at in 0..round { positions[at][k] != positions[round][k] }
    }
  }

  claim every k in 0..64 {
    byte_lane(positions, round + 1, k)
      == with_pick(byte_lane(old positions, round, k), drawn[k], newest)
  }

  var picked = drawn
  for first in 0..round by 6 {
    // A lane has changed to the newest position, unless it matched none of those so far.
    invariant every k in 0..64 {
      if every at in 0..min(first, round) { drawn[k] != positions[at][k] } {
        picked[k] == drawn[k]
      } else {
        picked[k] == newest
      }
    }

    match round - first {
      1 => replace_repeats<1>(edit picked, positions, first, newest)
      2 => replace_repeats<2>(edit picked, positions, first, newest)
      3 => replace_repeats<3>(edit picked, positions, first, newest)
      4 => replace_repeats<4>(edit picked, positions, first, newest)
      5 => replace_repeats<5>(edit picked, positions, first, newest)
      else => replace_repeats<6>(edit picked, positions, first, newest)
    }
  }

  positions[round] = picked
}

// Finds the key that's at each position. A vector instruction can read a table of one page.
inline fn look_up(pages: [Bytes], size: HandSize, positions: Hands, edit keys: Hands) {
  proved require 1 <= pages.size <= 4
  claim every at in 0..size { are_found(pages, pages.size, positions[at], keys[at]) }

  first_page = pages[0]
  for at in 0..size {
    position = positions[at]
    var row = [u8(0); 64]
    for k in 0..64 { row[k] = first_page[position[k] & 63] }
    keys[at] = row
  }

  for number in 1..pages.size {
    invariant every at in 0..size { are_found(pages, number, positions[at], keys[at]) }

    (page, start) = (pages[number], u8(64 * number))
    for at in 0..size {
      position = positions[at]
      var row = keys[at]
      for k in 0..64 {
        row[k] = if position[k] >= start { page[position[k] & 63] } else { row[k] }
      }

      keys[at] = row
    }
  }
}

inline fn link_equals(size: HandSize, keys: Hands, word: Word, edit is_same: Planes) {
  claim every at in 1..size { marks_steps(is_same[at][word], keys, at, 0, 0) }
  claim differ_only_in(is_same, old is_same, word, 1, size)

  for at in 1..size {
    (key, previous) = (keys[at], keys[at - 1])
    is_same[at][word] = masks.bitmask_x64(k => key[k] == previous[k])
  }
}

inline fn link_steps(size: HandSize, keys: Hands, word: Word, top_rank: u8, edit links: Links) {
  claim are_steps_marked(links, word, keys, size, top_rank), links.differ_only_in(old links, word)

  for at in 1..size {
    (key, previous) = (keys[at], keys[at - 1])
    var step = [u8(0); 64]
    for k in 0..64 { step[k] = key[k] -% previous[k] }
    links.is_next[at][word] = masks.bitmask_x64(k => step[k] == 1)
    links.in_suit[at][word] = masks.bitmask_x64(k => step[k] <= top_rank)
  }
}

inline fn link_steps_and_wraps(
  size: HandSize,
  keys: Hands,
  word: Word,
  top_rank: u8,
  edit links: Links,
) {
  claim are_steps_marked(links, word, keys, size, top_rank), links.differ_only_in(old links, word)
  claim every at in 1..size { marks_wraps(links.can_wrap[at][word], keys, at, top_rank) }

  var first = keys[0]  // of the suit so far
  for at in 1..size {
    invariant every k in 0..64 { first[k] == first_in_suit(keys, at - 1, k, top_rank) }

    (key, previous) = (keys[at], keys[at - 1])
    var step = [u8(0); 64]
    for k in 0..64 { step[k] = key[k] -% previous[k] }
    links.is_next[at][word] = masks.bitmask_x64(k => step[k] == 1)
    links.in_suit[at][word] = masks.bitmask_x64(k => step[k] <= top_rank)
    for k in 0..64 {
      first[k] = if step[k] <= top_rank { first[k] } else { key[k] }
    }

    links.can_wrap[at][word] = masks.bitmask_x64(k => key[k] -% first[k] == top_rank)
  }
}

inline fn Deck.link(self, size: HandSize, keys: Hands, word: Word, edit links: Links) {
  proved require size == @hand_size, @can_link(links)
  claim @is_linked(keys, word, links), @can_link(links), links.differ_only_in(old links, word)

  if @has_equal_keys { link_equals(size, keys, word, edit links.is_same) }
  if @wraps {
    link_steps_and_wraps(size, keys, word, @top_rank, edit links)
  } else {
    link_steps(size, keys, word, @top_rank, edit links)
  }
}

// With one suit, there's less to find.
inline fn Deck.link_ranks(self, size: HandSize, keys: Hands, word: Word, edit links: Links) {
  proved require size == @hand_size, @can_link_ranks(links)
  claim @are_ranks_linked(keys, word, links),
    @can_link_ranks(links),
    links.differ_only_in(old links, word)

  for at in 1..size {
    invariant every done in 1..at { marks_steps(links.is_same[done][word], keys, done, 0, 0) }
    invariant every done in 1..at { marks_steps(links.is_next[done][word], keys, done, 1, 1) }

    (rank, previous) = (keys[at], keys[at - 1])
    links.is_same[at][word] = masks.bitmask_x64(k => rank[k] == previous[k])
    links.is_next[at][word] = masks.bitmask_x64(k => rank[k] -% previous[k] == 1)
  }

  if @wraps and size > 1 {
    (highest, lowest, top_rank) = (keys[size - 1], keys[0], @top_rank)
    links.can_wrap[size - 1][word] = masks.bitmask_x64(k => highest[k] -% lowest[k] == top_rank)
  }
}

// Turns one word's positions into sorted keys, and leaves the next word's in their place. Picking
// waits for one comparison after another, and sorting doesn't, so the two take turns.
inline fn Deck.sort_and_pick(
  self,
  size: HandSize,
  drawn: Drawn,
  word: Word,
  edit positions: Hands,
  edit keys: Hands,
) {
  proved require size == @hand_size, are_in_bounds(@game, drawn)
  proved require are_picked(@game, drawn, word % vectors, size, positions)

  // No hand has more copies of a card than the deck does.
  claim every k in 0..64 { @game.can_deal(hand_of(@game, drawn, word % vectors, k)) } by {
    hand_is_from_deck(@game, drawn, word % vectors, k)
  }

  claim every k in 0..64 {
    byte_lane(keys, size, k) == ascending(@keys_of(hand_of(@game, drawn, word % vectors, k)))
  }

  claim are_picked(@game, drawn, (word + 1) % vectors, size, positions)

  look_up(@pages, size, positions, edit keys)
  spec dealt = keys
  prove every k in 0..64 {
    byte_lane(dealt, size, k) == @keys_of(hand_of(@game, drawn, word % vectors, k))
  } by {
    keys_are_the_hand(self, drawn, word % vectors, k, positions, keys)
  }

  next = (word + 1) % vectors  // After the last, what's picked goes unused.
  for round in 0..size {
    invariant every k in 0..64 {
      byte_lane(keys, size, k) == network.after_stages(size, round, byte_lane(dealt, size, k))
    }

    pick(edit positions, round, drawn[round][next], @newest[round])
    network.sort_stage(edit keys, size, round)
  }
}

inline fn sort_by_rank(size: HandSize, rank_bits: u8, edit keys: Hands) {
  proved require is_mask(rank_bits)
  claim every k in 0..64 {
    byte_lane(keys, size, k) == ascending(ranks_of(byte_lane(old keys, size, k), rank_bits))
  }

  for at in 0..size {
    invariant every done in 0..at {
      every k in 0..64 { keys[done][k] == ((old keys)[done][k] & rank_bits) }
    }

    var row = keys[at]
    for k in 0..64 { row[k] &= rank_bits }
    keys[at] = row
  }

  spec ranks = keys
  prove every k in 0..64 {
    byte_lane(ranks, size, k) == ranks_of(byte_lane(old keys, size, k), rank_bits)
  } by {
    masking_leaves_ranks(old keys, ranks, size, k, rank_bits)
  }

  for stage in 0..size {
    invariant every k in 0..64 {
      byte_lane(keys, size, k) == network.after_stages(size, stage, byte_lane(ranks, size, k))
    }

    network.sort_stage(edit keys, size, stage)
  }
}

// Records how the cards of one word's sorted hands follow each other, in each order that's needed.
inline fn Deck.link_word(
  self,
  size: HandSize,
  drawn: ProofOnly<Drawn>,
  word: Word,
  edit keys: Hands,
  edit sorted: Sorted,
) {
  proved require size == @hand_size, are_in_bounds(@game, drawn), @can_fill(sorted)
  proved require every k in 0..64 {
    byte_lane(keys, size, k) == ascending(@keys_of(hand_of(@game, drawn, word % vectors, k)))
  }

  // The links are those of the hands that were dealt.
  claim every k in 0..64 {
    sorted.shows(@game, word, k, hand_of(@game, drawn, word % vectors, k))
  }

  claim @can_fill(sorted), sorted.differs_only_in(old sorted, word)

  spec cards = keys
  edit links = if @needs_suits { sorted.cards } else { sorted.ranks }
  @link(size, keys, word, edit links)
  if @needs_both_sorts {
    sort_by_rank(size, @rank_bits, edit keys)
    @link_ranks(size, keys, word, edit sorted.ranks)
  }

  prove every k in 0..64 {
    sorted.shows(@game, word, k, hand_of(@game, drawn, word % vectors, k))
  } by {
    hand_is_from_deck(@game, drawn, word % vectors, k)
    both_orders_are_shown(
      self,
      cards,
      keys,
      word,
      k,
      sorted,
      hand_of(@game, drawn, word % vectors, k),
    )
  }
}

// Turns the numbers for one level of a block into sorted hands.
inline fn Deck.sort_hands(self, size: HandSize, drawn: Drawn, level: Level, edit sorted: Sorted) {
  proved require size == @hand_size
  proved require @can_sort(drawn, level, sorted)
  claim @has_dealt(level + 1, sorted)

  var positions = [[u8(0); 64]; max_hand_size], keys = [[u8(0); 64]; max_hand_size]
  for round in 0..size { pick(edit positions, round, drawn[round][0], @newest[round]) }

  for word in level * vectors..(level + 1) * vectors {
    // This word's positions are already picked.
    invariant are_picked(@game, drawn, word % vectors, size, positions)

    @sort_and_pick(size, drawn, word, edit positions, edit keys)
    spec before = sorted
    @link_word(size, proof_only(drawn), word, edit keys, edit sorted)
    proof word_is_dealt(@game, drawn, word, sorted, before)
  }
}

// Every hand size shares this copy, whose loops go through memory.
simd fn Deck.sort_any_size(self, drawn: Drawn, level: Level, edit sorted: Sorted) {
  proved require @can_sort(drawn, level, sorted)
  claim @has_dealt(level + 1, sorted)

  @sort_hands(@hand_size, drawn, level, edit sorted)
}

// A `same as` claim needs a function with the same size parameter.
fn Deck.sort_in_loops<size>(self, drawn: Drawn, level: Level, edit sorted: Sorted) {
  require @hand_size == size
  proved require @can_sort(drawn, level, sorted)
  claim @has_dealt(level + 1, sorted)

  @sort_any_size(drawn, level, edit sorted)
}

// With AVX-512, each size has an unrolled copy that keeps the hands in registers. Narrower vectors
// would gain far less from that, and their copies would double the size of the program.
simd fn Deck.sort<size>(self, drawn: Drawn, level: Level, edit sorted: Sorted) {
  require @hand_size == size
  proved require @can_sort(drawn, level, sorted)
  claim @has_dealt(level + 1, sorted)
  claim same as Deck.sort_in_loops

  if has_avx512() {
    @sort_hands(size, drawn, level, edit sorted)
  } else {
    @sort_any_size(drawn, level, edit sorted)
  }
}

// Deals a block's stretches.
pub type Dealer { drawn: Drawn, generators: Generators }

pub fn Dealer.new(seed: Int, first_stretch: Int) -> Dealer {
  Dealer {
    drawn: [[[0; 64]; vectors]; max_hand_size],
    generators: Generators.new(at => random.stream(seed, first_stretch + at)),
  }
}

pub fn Dealer.deal_block(edit self, deck: Deck, edit sorted: Sorted) {
  proved require deck.can_fill(sorted)

  // Each hand that's left for counting is one that the deck can make.
  claim sorted.is_dealt(deck.game, block.words, stretches)
  claim deck.can_fill(sorted)

  for level in 0..block.depth {
    invariant deck.has_dealt(level, sorted)

    @generators.draw(deck.rounds, edit @drawn)
    match deck.hand_size {
      1 => deck.sort<1>(@drawn, level, edit sorted)
      2 => deck.sort<2>(@drawn, level, edit sorted)
      3 => deck.sort<3>(@drawn, level, edit sorted)
      4 => deck.sort<4>(@drawn, level, edit sorted)
      5 => deck.sort<5>(@drawn, level, edit sorted)
      6 => deck.sort<6>(@drawn, level, edit sorted)
      7 => deck.sort<7>(@drawn, level, edit sorted)
      8 => deck.sort<8>(@drawn, level, edit sorted)
      9 => deck.sort<9>(@drawn, level, edit sorted)
      10 => deck.sort<10>(@drawn, level, edit sorted)
      11 => deck.sort<11>(@drawn, level, edit sorted)
      12 => deck.sort<12>(@drawn, level, edit sorted)
      13 => deck.sort<13>(@drawn, level, edit sorted)
      14 => deck.sort<14>(@drawn, level, edit sorted)
      15 => deck.sort<15>(@drawn, level, edit sorted)
      16 => deck.sort<16>(@drawn, level, edit sorted)
      17 => deck.sort<17>(@drawn, level, edit sorted)
      18 => deck.sort<18>(@drawn, level, edit sorted)
      19 => deck.sort<19>(@drawn, level, edit sorted)
      20 => deck.sort<20>(@drawn, level, edit sorted)
    }
  }
}
