// Deals and sorts the hands of any deck, with a card in each 16-bit lane.
import masks
import random
import ./batch { Rows, lanes, rank_bits, suit_bits }
import ./block { Links, Sorted, Word, stretch_size, stretches }
import ./dealer
import ./game { Game, HandSize }
import ./network

pub type Deck { pub readonly cards: dealer.Deck, hand_size: HandSize, top_rank: u16 }
  claim @hand_size == @cards.hand_size, @top_rank == @cards.game.ranks.size - 1

pub fn Deck.new(game: Game) -> Deck {
  claim identical(result.cards.game, game)

  Deck {
    cards: dealer.Deck.new(game),
    hand_size: game.hand_size,
    top_rank: u16(game.ranks.size - 1),
  }
}

// Says how many deals after the block's first this bit's hand comes. Each word is one batch.
pub fn hand_at(word: Word, bit: Int) -> Int {
  (word % stretches) * stretch_size + (word / stretches) * lanes + bit
}

inline fn Deck.link(self, keys: Rows, word: Word, edit links: Links) {
  var first = [u16(0); lanes]  // of the suit so far
  for lane in 0..lanes { first[lane] = keys[0][lane] }
  for at in 1..@hand_size {
    var key = [u16(0); lanes], step = [u16(0); lanes], suit_change = [u16(0); lanes]
    for lane in 0..lanes {
      key[lane] = keys[at][lane]
      step[lane] = key[lane] -% keys[at - 1][lane]
      suit_change[lane] = (key[lane] ^ keys[at - 1][lane]) & suit_bits
      first[lane] = if suit_change[lane] == 0 { first[lane] } else { key[lane] }
    }

    links.is_same[at][word] = masks.bitmask_x64(lane => step[lane] == 0)
    links.is_next[at][word] = masks.bitmask_x64(lane => step[lane] == 1)
    links.in_suit[at][word] = masks.bitmask_x64(lane => suit_change[lane] == 0)
    links.can_wrap[at][word] = masks.bitmask_x64(lane => key[lane] -% first[lane] == @top_rank)
  }
}

// Sorts a batch into one word of the block. `keys` is left in order, and `ranks` is scratch space.
pub simd fn Deck.sort(self, edit keys: Rows, edit ranks: Rows, word: Word, edit sorted: Sorted) {
  for at in 0..@hand_size {
    var row = [u16(0); lanes]
    for lane in 0..lanes { row[lane] = keys[at][lane] & rank_bits }
    ranks[at] = row
  }

  network.sort(edit ranks, @hand_size)
  @link(ranks, word, edit sorted.ranks)
  network.sort(edit keys, @hand_size)
  @link(keys, word, edit sorted.cards)
}

// Deals a block's stretches, each from a generator of its own. The last block may have fewer.
pub type Dealer { generators: List<random.Rng>, keys: Rows, ranks: Rows }

pub fn Dealer.new(seed: Int, first_stretch: Int, count: Size) -> Dealer {
  Dealer {
    generators: List.filled_by(count, at => random.stream(seed, first_stretch + at)),
    keys: batch.empty_rows(),
    ranks: batch.empty_rows(),
  }
}

pub fn Dealer.deal_block(edit self, deck: Deck, edit sorted: Sorted) {
  for level in 0..block.depth {
    for stretch, edit rng in @generators {
      deck.cards.deal(edit rng, edit @keys)
      deck.sort(edit @keys, edit @ranks, level * stretches + stretch, edit sorted)
    }
  }
}
