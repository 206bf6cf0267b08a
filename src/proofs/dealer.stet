// Why the cards that are dealt to a lane are a hand from the deck.
part of dealer

// The lane's first `size` positions are all different, and all below `end`.
spec fn are_distinct_below(positions: Rows, lane: Int, size: Int, end: Int) -> Bool {
  every at in 0..size {
    positions[at][lane] < end
      and every earlier in 0..at { positions[earlier][lane] != positions[at][lane] }
  }
}

spec fn is_from(deck: [u16], keys: Rows, size: HandSize, lane: Lane) -> Bool {
  lists.comes_from(cards_in(keys, size, lane), deck.map(key => card_of(key)))
}

proof fn hand_is_from_deck(deck: [u16], positions: Rows, keys: Rows, size: HandSize, lane: Lane) {
  require are_distinct_below(positions, lane, size, deck.size)
  require every at in 0..size { deck[positions[at][lane]] == keys[at][lane] }
  claim is_from(deck, keys, size, lane)

  cards = deck.map(key => card_of(key))
  lists.no_extra_copies(cards_in(keys, size, lane), cards, wide_lane(positions, size, lane))
}
