// Deals and sorts the hands of any deck, with a card in each 16-bit lane.
part proofs/wide

import masks
import random
import ./batch { Row, Rows, cards_in, lanes, wide_lane }
import ./block { Links, Sorted, Word, stretch_size, stretches }
import ./dealer
import ./game { Game, HandSize }
import ./lists
import ./network
import ./packing { rank_bits, suit_bits }
import ./rules { keys_for }

pub type Deck { pub readonly cards: dealer.Deck, hand_size: HandSize, top_rank: u16 }
  claim @hand_size == @cards.hand_size, @top_rank == @cards.game.ranks.size - 1

pub fn Deck.new(game: Game) -> Deck {
  claim identical(result.cards.game, game)

  Deck {
    cards: dealer.Deck.new(game),
    hand_size: game.hand_size,
    top_rank: u16(game.ranks.size - 1),
  }
}

// Says how many deals after the block's first this bit's hand comes. Each word is one batch.
pub fn hand_at(word: Word, bit: Int) -> Int {
  (word % stretches) * stretch_size + (word / stretches) * lanes + bit
}

// `first` has the first card of each lane's suit so far.
inline fn Deck.link_card(
  self,
  keys: Rows,
  at: Int,
  word: Word,
  edit first: Row,
  edit links: Links,
) {
  proved require 1 <= at < @hand_size,
    are_ascending(keys, @hand_size),
    are_firsts(first, keys, @hand_size, at - 1)
  claim are_firsts(first, keys, @hand_size, at), @is_linked(keys, at, word, links)
  claim links.differ_only_at(old links, word, at, at + 1)

  var key = [u16(0); lanes], step = [u16(0); lanes], suit_change = [u16(0); lanes]
  for lane in 0..lanes {
    key[lane] = keys[at][lane]
    step[lane] = key[lane] -% keys[at - 1][lane]
    suit_change[lane] = (key[lane] ^ keys[at - 1][lane]) & suit_bits
  }

  prove every lane in 0..lanes {
    (suit_change[lane] == 0) == (keys[at][lane] / 256 == keys[at - 1][lane] / 256)
  }

  for lane in 0..lanes {
    first[lane] = if suit_change[lane] == 0 { first[lane] } else { key[lane] }
  }

  links.is_same[at][word] = masks.bitmask_x64(lane => step[lane] == 0)
  links.is_next[at][word] = masks.bitmask_x64(lane => step[lane] == 1)
  links.in_suit[at][word] = masks.bitmask_x64(lane => suit_change[lane] == 0)
  links.can_wrap[at][word] = masks.bitmask_x64(lane => key[lane] -% first[lane] == @top_rank)
}

inline fn Deck.link(self, keys: Rows, word: Word, edit links: Links) {
  proved require links.start_empty(), are_ascending(keys, @hand_size)
  claim every lane in 0..lanes {
    links.show(@cards.game, word, lane, wide_lane(keys, @hand_size, lane))
  }

  claim links.differ_only_in(old links, word)

  var first = [u16(0); lanes]
  for lane in 0..lanes { first[lane] = keys[0][lane] }
  for at in 1..@hand_size {
    invariant are_firsts(first, keys, @hand_size, at - 1), links.differ_only_in(old links, word)
    invariant every done in 1..at { @is_linked(keys, done, word, links) }

    @link_card(keys, at, word, edit first, edit links)
  }
}

inline fn drop_suits(keys: Rows, size: HandSize, edit ranks: Rows) {
  claim every lane in 0..lanes {
    wide_lane(ranks, size, lane) == keys_for(:set, cards_in(keys, size, lane))
  }

  for at in 0..size {
    var row = [u16(0); lanes]
    for lane in 0..lanes { row[lane] = keys[at][lane] & rank_bits }
    ranks[at] = row
  }
}

// Sorts a batch into one word of the block. `keys` is left in order, and `ranks` is scratch space.
pub simd fn Deck.sort(self, edit keys: Rows, edit ranks: Rows, word: Word, edit sorted: Sorted) {
  proved require sorted.ranks.start_empty(), sorted.cards.start_empty()

  // The links are those of the hands that were dealt.
  claim every lane in 0..lanes {
    sorted.shows(@cards.game, word, lane, cards_in(old keys, @hand_size, lane))
  }

  claim sorted.differs_only_in(old sorted, word)

  prove every lane in 0..lanes {
    wide_lane(keys, @hand_size, lane) == keys_for(:suited_set, cards_in(keys, @hand_size, lane))
  }

  drop_suits(keys, @hand_size, edit ranks)
  network.sort(edit ranks, @hand_size)
  @link(ranks, word, edit sorted.ranks)
  network.sort(edit keys, @hand_size)
  @link(keys, word, edit sorted.cards)
}

// Deals a block's stretches, each from a generator of its own. The last block may have fewer.
pub type Dealer { pub readonly generators: List<random.Rng>, keys: Rows, ranks: Rows }

pub fn Dealer.new(seed: Int, first_stretch: Int, count: Size) -> Dealer {
  claim result.generators.size == count

  Dealer {
    generators: List.filled_by(count, at => random.stream(seed, first_stretch + at)),
    keys: batch.empty_rows(),
    ranks: batch.empty_rows(),
  }
}

pub fn Dealer.deal_block(edit self, deck: Deck, edit sorted: Sorted) {
  require @generators.size <= stretches
  proved require sorted.ranks.start_empty(), sorted.cards.start_empty()

  // Each hand that's left for counting is one that the deck can make.
  claim sorted.is_dealt(deck.cards.game, block.words, @generators.size)
  claim sorted.ranks.start_empty(),
    sorted.cards.start_empty(),
    @generators.size == old @generators.size

  spec game = deck.cards.game
  spec width = @generators.size
  for level in 0..block.depth {
    for stretch, edit rng in @generators {
      word = level * stretches + stretch
      deck.cards.deal(edit rng, edit @keys)
      spec before = sorted
      deck.sort(edit @keys, edit @ranks, word, edit sorted)

      proof block.one_more_word(sorted, before, game, word, width)
    }
  }
}
