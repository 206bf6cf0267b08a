// What linking knows partway through a batch of hands.
part of wide

spec fn are_ascending(keys: Rows, size: HandSize) -> Bool {
  every lane in 0..lanes { lists.is_ascending(wide_lane(keys, size, lane)) }
}

spec fn are_firsts(first: Row, keys: Rows, size: HandSize, at: Int) -> Bool {
  require 0 <= at < size

  every lane in 0..lanes {
    first[lane] == keys[block.suit_start(wide_lane(keys, size, lane), at)][lane]
  }
}

spec fn Deck.is_linked(self, keys: Rows, at: Int, word: Word, links: Links) -> Bool {
  require 0 <= at < @hand_size

  every lane in 0..lanes {
    hand = wide_lane(keys, @hand_size, lane)
    has_bit(links.is_same[at][word], lane) == block.is_same_at(hand, at)
      and has_bit(links.is_next[at][word], lane) == block.is_next_at(hand, at)
      and has_bit(links.in_suit[at][word], lane) == block.in_suit_at(hand, at)
      and block.marks_wrap(has_bit(links.can_wrap[at][word], lane), hand, at, @top_rank)
  }
}
