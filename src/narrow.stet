// Deals and sorts the hands of a deck whose cards fit in bytes, as most decks' do. The deals are
// those of src/dealer.stet. Each hand size has code of its own, which keeps the hand in registers.
import masks
import random
import ./batch { lanes }
import ./block { Level, Links, Sorted, Word, stretch_size, stretches }
import ./draws { Bytes, Draws, Generators, Round, vectors }
import ./game { Game, HandSize, Shape, max_hand_size }
import ./network

// A card's key is `suit * stride + rank`. The stride is a power of two, and at least twice the
// number of ranks, so the difference between two keys tells whether they're of one suit.
pub type Deck {
  pages: [Bytes; 4],  // the key at each position
  size: Int,
  rank_bits: u8,
  top_rank: u8,
  rounds: List<Round>,
  newest: [u8; max_hand_size],  // the position that each round opens

  // These say which links the game's combinations depend on. The others are left as they are.
  needs_ranks: Bool,
  needs_cards: Bool,
  has_copies: Bool,
  wraps: Bool,
}

// Returns none if the deck's positions or its keys don't fit in a byte.
pub fn Deck.of(game: Game) -> Deck? {
  stride = 2 << (game.ranks.size - 1).bit_width()
  if game.deck.size > 255 or game.suits.size * stride > 256 { return none }

  keys = game.deck.map(card => u8(Int(card.suit) * stride + Int(card.rank)))
  var pages = [[u8(0); 64]; 4], newest = [u8(0); max_hand_size]
  for at, key in keys { pages[at / 64][at % 64] = key }
  for round in 0..game.hand_size { newest[round] = u8(keys.size - game.hand_size + round) }
  shapes = game.combinations.flat_map(combination => combination.parts.map(part => part.shape))
  Deck {
    pages,
    size: keys.size,
    rank_bits: u8(stride - 1),
    top_rank: u8(game.ranks.size - 1),
    rounds: newest[..game.hand_size].map(position => Round.new(Int(position) + 1)),
    newest,
    needs_ranks: shapes.any(shape => shape is :set | :run),
    needs_cards: shapes.any(shape => shape is :flush | :suited_set | :suited_run),
    has_copies: Set.of(keys).size < keys.size,
    wraps: game.wrap != :no,
  }
}

// Says how many deals after the block's first this bit's hand comes. Each word is one vector.
pub fn hand_at(word: Word, bit: Int) -> Int {
  draws.stretch_at(bit) * stretch_size + word / vectors * lanes + draws.lane_at(word % vectors, bit)
}

// Floyd's method: a lane that draws a position that it already has takes the newest instead.
inline fn Deck.pick_positions<n>(self, rows: [Draws; max_hand_size], vector: Int) -> [Bytes; n] {
  var hand = [[u8(0); 64]; n]
  hand[0] = rows[0][vector]
  for round in 1..n {
    drawn = rows[round][vector]
    newest = @newest[round]
    var fresh = u64.max_value()
    for earlier in 0..round {
      taken = hand[earlier]
      fresh = masks.bitmask_x64(k => (((fresh >> k) & 1) != 0) & (drawn[k] != taken[k]))
    }

    var picked = [u8(0); 64]
    for k in 0..64 {
      picked[k] = if ((fresh >> k) & 1) != 0 { drawn[k] } else { newest }
    }

    hand[round] = picked
  }

  hand
}

// Replaces each position by the key that's there.
inline fn Deck.look_up<n>(self, edit hand: [Bytes; n]) {
  (first, second) = (@pages[0], @pages[1])
  if @size <= 64 {
    for at in 0..n {
      var row = hand[at]
      for k in 0..64 { row[k] = first[row[k] & 63] }
      hand[at] = row
    }
  } else if @size <= 128 {
    for at in 0..n {
      var row = hand[at]
      for k in 0..64 {
        row[k] = if row[k] < 64 { first[row[k] & 63] } else { second[row[k] & 63] }
      }

      hand[at] = row
    }
  } else {
    (third, fourth) = (@pages[2], @pages[3])
    for at in 0..n {
      var row = hand[at]
      for k in 0..64 {
        low = if row[k] < 64 { first[row[k] & 63] } else { second[row[k] & 63] }
        high = if row[k] < 192 { third[row[k] & 63] } else { fourth[row[k] & 63] }
        row[k] = if row[k] < 128 { low } else { high }
      }

      hand[at] = row
    }
  }
}

inline fn Deck.link_cards<n>(self, hand: [Bytes; n], word: Word, edit links: Links) {
  top_rank = @top_rank
  if @has_copies {
    for at in 1..n {
      (key, previous) = (hand[at], hand[at - 1])
      links.is_same[at][word] = masks.bitmask_x64(k => key[k] == previous[k])
    }
  }

  if @wraps {
    var first = hand[0]  // of the suit so far
    for at in 1..n {
      (key, previous) = (hand[at], hand[at - 1])
      var step = [u8(0); 64]
      for k in 0..64 { step[k] = key[k] -% previous[k] }
      links.is_next[at][word] = masks.bitmask_x64(k => step[k] == 1)
      links.in_suit[at][word] = masks.bitmask_x64(k => step[k] <= top_rank)
      for k in 0..64 {
        first[k] = if step[k] <= top_rank { first[k] } else { key[k] }
      }

      links.can_wrap[at][word] = masks.bitmask_x64(k => key[k] -% first[k] == top_rank)
    }
  } else {
    for at in 1..n {
      (key, previous) = (hand[at], hand[at - 1])
      var step = [u8(0); 64]
      for k in 0..64 { step[k] = key[k] -% previous[k] }
      links.is_next[at][word] = masks.bitmask_x64(k => step[k] == 1)
      links.in_suit[at][word] = masks.bitmask_x64(k => step[k] <= top_rank)
    }
  }
}

inline fn Deck.link_ranks<n>(self, hand: [Bytes; n], word: Word, edit links: Links) {
  for at in 1..n {
    (rank, previous) = (hand[at], hand[at - 1])
    links.is_same[at][word] = masks.bitmask_x64(k => rank[k] == previous[k])
    links.is_next[at][word] = masks.bitmask_x64(k => rank[k] -% previous[k] == 1)
  }

  if @wraps and n > 1 {
    (highest, lowest, top_rank) = (hand[n - 1], hand[0], @top_rank)
    links.can_wrap[n - 1][word] = masks.bitmask_x64(k => highest[k] -% lowest[k] == top_rank)
  }
}

simd fn Deck.sort<n>(self, rows: [Draws; max_hand_size], level: Level, edit sorted: Sorted) {
  for word in level * vectors..(level + 1) * vectors {
    var hand = @pick_positions<n>(rows, word % vectors)
    @look_up(edit hand)
    if @needs_cards {
      network.sort_bytes(edit hand)
      @link_cards(hand, word, edit sorted.cards)
    }

    if @needs_ranks {
      rank_bits = @rank_bits
      for at in 0..n {
        var row = hand[at]
        for k in 0..64 { row[k] &= rank_bits }
        hand[at] = row
      }

      network.sort_bytes(edit hand)
      @link_ranks(hand, word, edit sorted.ranks)
    }
  }
}

// Deals a block's stretches.
pub type Dealer { rows: [Draws; max_hand_size], generators: Generators }

pub fn Dealer.new(seed: Int, first_stretch: Int) -> Dealer {
  Dealer {
    rows: [[[0; 64]; vectors]; max_hand_size],
    generators: Generators.new(at => random.stream(seed, first_stretch + at)),
  }
}

pub fn Dealer.deal_block(edit self, deck: Deck, edit sorted: Sorted) {
  for level in 0..block.depth {
    @generators.draw(deck.rounds, edit @rows)
    match deck.rounds.size {
      1 => deck.sort<1>(@rows, level, edit sorted)
      2 => deck.sort<2>(@rows, level, edit sorted)
      3 => deck.sort<3>(@rows, level, edit sorted)
      4 => deck.sort<4>(@rows, level, edit sorted)
      5 => deck.sort<5>(@rows, level, edit sorted)
      6 => deck.sort<6>(@rows, level, edit sorted)
      7 => deck.sort<7>(@rows, level, edit sorted)
      8 => deck.sort<8>(@rows, level, edit sorted)
      9 => deck.sort<9>(@rows, level, edit sorted)
      10 => deck.sort<10>(@rows, level, edit sorted)
      11 => deck.sort<11>(@rows, level, edit sorted)
      12 => deck.sort<12>(@rows, level, edit sorted)
      13 => deck.sort<13>(@rows, level, edit sorted)
      14 => deck.sort<14>(@rows, level, edit sorted)
      15 => deck.sort<15>(@rows, level, edit sorted)
      16 => deck.sort<16>(@rows, level, edit sorted)
      17 => deck.sort<17>(@rows, level, edit sorted)
      18 => deck.sort<18>(@rows, level, edit sorted)
      19 => deck.sort<19>(@rows, level, edit sorted)
      else => deck.sort<20>(@rows, level, edit sorted)
    }
  }
}
