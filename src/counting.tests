import random
import ./batch { Rows, lanes }
import ./dealer
import ./description
import ./game { Card }
import ./packing { key_of }
import ./plain
import ./samples
import ./wide

fn expect_plain_answers(game: Game, keys: Rows) {
  word = block.words - 1
  counter = Counter.new(game)
  var sorted = Sorted.new(), work = Workspace.new(counter)
  var in_order = copy keys, ranks = batch.empty_rows()
  wide.Deck.new(game).sort(edit in_order, edit ranks, word, edit sorted)
  counter.inspect(sorted, edit work)
  holders = List.filled_by(game.combinations.size, at => {
    if counter.is_possible(at) { counter.holders(work, at, block.all_hands)[word] } else { 0 }
  })

  for lane in 0..lanes {
    hand = batch.hand_in(keys, game.hand_size, lane)
    expect holders.map(bits => ((bits >> lane) & 1) == 1)
      == game.combinations.map(combination => plain.holds(game, hand, combination))
  }
}

test "each lane agrees with the plain version" (seed: Int) {
  usual = samples.random_game(seed)
  game = if each(false, true) { samples.with_repeated_parts(usual, seed) } else { usual }
  var rng = random.new(seed), keys = batch.empty_rows()
  dealer.Deck.new(game).deal(edit rng, edit keys)
  expect_plain_answers(game, keys)
}

// The 64 lanes have every sequence of three of the four cards.
test "every order of a small hand agrees, for each shape, size and way to wrap" {
  (ranks, suits) = each((1, 4), (2, 2), (4, 1))
  var text = "ranks: 1..{ranks}\nsuits: 1..{suits}\ncopies: 3\nhand: 3\nwrap: {each(Wrap.all).name}"
  for shape in Shape.all {
    for size in 1..=4 { text += "\n{shape.words} {size} = {shape.words} {size}" }
  }

  var keys = batch.empty_rows()
  for at in 0..3 {
    for lane in 0..lanes {
      number = (lane >> (2 * at)) & 3
      keys[at][lane] = key_of(Card { rank: u8(number % ranks), suit: u8(number / ranks) })
    }
  }

  expect_plain_answers(description.parse(text), keys)
}
