// Deals and sorts the hands of a deck without wild cards, in bytes if its cards fit in them, and
// otherwise in 16 bits. A bundle is the stretches that are dealt side by side, a block at a time.
import ./block { Sorted, Word, stretch_size }
import ./game { Game }
import ./narrow
import ./wide

pub const bundle_size = block.stretches * stretch_size

pub type Deck = narrow(narrow.Deck) | wide(wide.Deck)

pub fn Deck.new(game: Game) -> Deck {
  proved require game.lacks_wild_cards()

  if narrow.Deck.of(game) is some(fits) { :narrow(fits) } else { :wide(wide.Deck.new(game)) }
}

// Says how many deals after the block's first this bit's hand comes.
pub inline fn Deck.hand_at(self, word: Word, bit: Int) -> Int {
  match self {
    :narrow(_) => narrow.hand_at(word, bit)
    :wide(_) => wide.hand_at(word, bit)
  }
}

// The planes that this deck's dealer never writes are as it needs them.
pub spec fn Deck.can_fill(self, sorted: Sorted) -> Bool {
  match self {
    :narrow(cards) => cards.can_fill(sorted)
    :wide(_) => sorted.ranks.start_empty() and sorted.cards.start_empty()
  }
}

// Deals one bundle.
pub type Dealer = narrow(narrow.Dealer, read narrow.Deck) | wide(wide.Dealer, read wide.Deck)

pub spec fn Dealer.deck(self) -> Deck {
  match self {
    :narrow(_, cards) => :narrow(cards)
    :wide(_, cards) => :wide(cards)
  }
}

// `left` is how many deals remain, since the last bundle may not be full.
pub fn Dealer.new(deck: Deck, seed: Int, bundle: Int, left: Int) -> Dealer {
  claim identical(result.deck(), deck)

  first_stretch = bundle * block.stretches
  match deck {
    :narrow(cards) => :narrow(narrow.Dealer.new(seed, first_stretch), cards)
    :wide(cards) => {
      stretches = min(left.ceil_div(stretch_size), block.stretches)
      :wide(wide.Dealer.new(seed, first_stretch, stretches), cards)
    }
  }
}

pub fn Dealer.deal_block(edit self, edit sorted: Sorted) {
  proved require @deck().can_fill(sorted)
  claim identical(@deck(), (old self).deck()), @deck().can_fill(sorted)

  match edit self {
    :narrow(source, cards) => source.deal_block(cards, edit sorted)
    :wide(source, cards) => source.deal_block(cards, edit sorted)
  }
}
