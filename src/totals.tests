import random
import ./batch { lanes }
import ./block { Sorted }
import ./plain
import ./samples
import ./wide

// The blocks come in any order, and only some of their hands count, as at the end of a run.
test "a register counts the hands that were dealt, and keeps the earliest of each" (seed: Int) {
  game = samples.random_game(seed)
  (deck, counter) = (wide.Deck.new(game), Counter.new(game))
  var rng = random.new(seed), keys = batch.empty_rows(), ranks = batch.empty_rows()
  var sorted = Sorted.new(), work = Workspace.new(counter)
  var register = Register.new(game.combinations.size)
  var holders = game.combinations.map(_ => List<Int>())
  for number in rng.sample([0, 1, 2, 63], 4) {
    (start, word) = (number * block.depth * lanes, rng.below(words))
    var dealt = block.no_hands
    dealt[word] = rng.next() & rng.next()
    deck.cards.deal(edit rng, edit keys)
    for lane in 0..lanes {
      if ((dealt[word] >> lane) & 1) == 0 { continue }
      hand = batch.hand_in(keys, game.hand_size, lane)
      for at, combination in game.combinations {
        if plain.holds(game, hand, combination) {
          holders[at].push(start + wide.hand_at(word, lane))
        }
      }
    }

    deck.sort(edit keys, edit ranks, word, edit sorted)
    counter.inspect(sorted, edit work)
    register.add_block(counter, work, dealt, start, wide.hand_at)
  }

  expect register.totals() == Totals {
    scored: Set.of(holders.flat_map(numbers => numbers)).size,
    combinations: holders.map(numbers => Total { count: numbers.size, first: numbers.min() }),
  }
}

fn totals_of(numbers: [Int]) -> Totals {
  Totals {
    scored: numbers.size,
    combinations: [Total { count: numbers.size, first: numbers.min() }],
  }
}

test "two parts add up to the totals of all their hands" (
  some_hands: List<Int>,
  others: List<Int>,
) {
  var sum = totals_of(some_hands)
  sum.add(totals_of(others))
  expect sum == totals_of(some_hands + others)
}
