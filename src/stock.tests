import ./description

fn stock_of(lines: Str) -> Stock {
  game = description.parse("suits: a b\nranks: 0..5\nhand: 1\nPair = set 2\n{lines}")
  Stock.new(Game { ..game, deck: game.deck + [joker] })
}

test "a part can't be a joker, or a rank, a suit or a card with no copies" {
  stock = stock_of("copies: 2\ncopies of suit a: 0\ncopies of rank 2: 0")
  expect stock.places(:set, 9) == [0, 1, 3, 4, 5]
  expect stock.places(:flush, 9) == [256]
  expect stock.places(:suited_set, 9) == [256, 257, 259, 260, 261]
}

test "runs start where the game's wrap allows" {
  expect stock_of("wrap: no").places(:run, 4) == [0, 1, 2]
  expect stock_of("wrap: ace").places(:run, 4) == [0, 1, 2, 5]
  expect stock_of("wrap: around").places(:run, 4) == [0, 1, 2, 3, 4, 5]
  expect stock_of("wrap: {each(Wrap.all).name}").places(:run, 7).is_empty()
}

test "no run gets past a missing rank, and no suited run past a missing card" {
  stock = stock_of("wrap: around\ncopies of rank 2: 0\ncopies of card 0 a: 0")
  expect stock.places(:run, 4) == [3, 4]
  expect stock.places(:suited_run, 4) == [259, 260]
}
