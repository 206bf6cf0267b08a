import ./description
import ./stock { Stock }

test "a run's filled steps are those that lead to one of the keys" (drawn: List<(u8, Bool)>) {
  stock = Stock.new(description.parse("suits: a b\nranks: 0..5\nhand: 1\nPair = set 2"))
  cards = drawn.first_items(max_hand_size)
    .map(((rank, suit)) => { Card { rank: rank % 6, suit: u8(suit) } })

  (draft, keys) = (Draft.new([], cards), cards.map(key_of))
  for start in stock.of(:card).keys {
    for size in 1..=6 {
      filled = draft.held(:card).filled_steps(start, size, stock.ranks)
      for steps in 0..32 {
        expect ((filled >> steps) % 2 == 1) == (steps < size and keys.has(stock.step(start, steps)))
      }
    }
  }
}
