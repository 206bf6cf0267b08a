// A block is filled a word at a time. These say what that leaves alone.
part of block

// Only this word has changed, and only for the cards in `from..to`.
pub spec fn differ_only_in(planes: Planes, before: Planes, word: Word, from: Int, to: Int) -> Bool {
  every at in 0..max_hand_size {
    every other in 0..words {
      (other == word and from <= at < to) or planes[at][other] == before[at][other]
    }
  }
}

pub spec fn Links.differ_only_in(self, before: Links, word: Word) -> Bool {
  @differ_only_at(before, word, 1, max_hand_size)
}

pub spec fn Links.differ_only_at(self, before: Links, word: Word, from: Int, to: Int) -> Bool {
  differ_only_in(@is_same, before.is_same, word, from, to)
    and differ_only_in(@is_next, before.is_next, word, from, to)
    and differ_only_in(@in_suit, before.in_suit, word, from, to)
    and differ_only_in(@can_wrap, before.can_wrap, word, from, to)
}

pub spec fn Sorted.differs_only_in(self, before: Sorted, word: Word) -> Bool {
  @ranks.differ_only_in(before.ranks, word) and @cards.differ_only_in(before.cards, word)
}

// The planes for the cards in `from..to` are all this word.
pub spec fn are_filled(planes: Planes, from: Int, to: Int, fill: u64) -> Bool {
  every at in 0..max_hand_size {
    every word in 0..words { not (from <= at < to) or planes[at][word] == fill }
  }
}

pub spec fn Links.start_empty(self) -> Bool {
  are_filled(@is_same, 0, 1, 0)
    and are_filled(@is_next, 0, 1, 0)
    and are_filled(@in_suit, 0, 1, 0)
    and are_filled(@can_wrap, 0, 1, 0)
}

proof fn links_are_kept(
  links: Links,
  before: Links,
  changed: Word,
  game: Game,
  word: Word,
  bit: Int,
  keys: [Int],
) {
  require links.differ_only_in(before, changed), word != changed
  claim if before.show(game, word, bit, keys) { links.show(game, word, bit, keys) }
}

proof fn deal_is_kept(
  sorted: Sorted,
  before: Sorted,
  changed: Word,
  game: Game,
  word: Word,
  bit: Int,
) {
  require sorted.differs_only_in(before, changed),
    word != changed,
    before.shows_a_deal(game, word, bit)
  claim sorted.shows_a_deal(game, word, bit)

  prove every hand: Hand {
    if before.shows(game, word, bit, hand.cards) { sorted.shows(game, word, bit, hand.cards) }
  } by {
    (ranks, cards) = (keys_for(:set, hand.cards), keys_for(:suited_set, hand.cards))
    links_are_kept(sorted.ranks, before.ranks, changed, game, word, bit, ascending(ranks))
    links_are_kept(sorted.cards, before.cards, changed, game, word, bit, ascending(cards))
  }
}

pub proof fn one_more_word(sorted: Sorted, before: Sorted, game: Game, word: Word, width: Int) {
  require sorted.differs_only_in(before, word), before.is_dealt(game, word, width)
  require every bit in 0..64 { sorted.shows_a_deal(game, word, bit) }
  claim sorted.is_dealt(game, word + 1, width)

  prove every other in 0..word {
    every bit in 0..64 {
      if before.shows_a_deal(game, other, bit) { sorted.shows_a_deal(game, other, bit) }
    }
  } by {
    deal_is_kept(sorted, before, word, game, other, bit)
  }
}
