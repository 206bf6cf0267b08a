import random
import ./description
import ./game { Combination, Game, joker }
import ./plain
import ./samples

// README.md's rule for wild cards, with no shortcuts: it tries each real card in place of each one.
fn some_swap_holds(
  game: Game,
  hand: [Card],
  wilds: Int,
  choices: [Card],
  combination: Combination,
) -> Bool {
  if wilds == 0 { return plain.holds(game, hand, combination) }
  any at in 0..choices.size {
    some_swap_holds(game, (copy hand) + [choices[at]], wilds - 1, choices[at..], combination)
  }
}

fn expect_right_answer(game: Game, real: [Card], wilds: Int, combination: Combination) {
  choices = Set.of(game.deck.filter(card => card != joker)).keys()
  if find(Stock.new(game), combination.parts, real, wilds) is some(cards) {
    expect cards.size == wilds and cards.all(card => choices.has(card))
    expect plain.holds(game, cards + real, combination)
  } else {
    expect not some_swap_holds(game, real, wilds, choices, combination)
  }
}

test "the search finds a swap just if trying every swap does" (seed: Int) {
  set_time_limit(120s)
  game = samples.tiny_wild_game(seed)
  var rng = random.new(seed)
  cards = game.deck.filter(card => card != joker)
  for wilds in 0..=min(game.hand_size, 4) {
    real = rng.sample(cards, min(game.hand_size - wilds, cards.size))
    for combination in game.combinations { expect_right_answer(game, real, wilds, combination) }
  }
}

// Picks shapes at random, and makes each part as large as the hand can hold beside the others.
fn tight_mix(game: Game, hand: [Card], edit rng: random.Rng) -> List<Part> {
  var parts = List<Part>()
  for _ in 0..rng.between(2, 8) {
    shape = Shape.all[rng.below(Shape.all.size)]
    if shape.is_run() and parts.any(part => part.shape == shape) { continue }
    for size in reverse 1..=hand.size {
      more = (copy parts) + [Part { shape, size }]
      if plain.holds(game, hand, Combination { name: "Mix", parts: more }) {
        parts = more
        break
      }
    }
  }

  parts
}

// These hands are too large to try every swap, so the test starts from the answer.
test "a hand keeps its mixes when some of its cards are swapped for wild ones" (seed: Int) {
  set_time_limit(120s)
  game = samples.with_wild_cards(samples.random_game(seed), seed)
  (stock, cards) = (Stock.new(game), game.deck.filter(card => card != joker))
  var rng = random.new(seed)
  for _ in 0..10 {
    hand = List.filled_by(rng.between(7, max_hand_size), _ => cards[rng.below(cards.size)])
    parts = tight_mix(game, hand, edit rng)
    for wilds in 1..=6 { expect find(stock, parts, hand[wilds..], wilds) is not none }
  }
}

// Whether some wild cards and a hand such as "1a 2c" make the parts, in a deck of just these cards.
fn makes(deck: Str, hand: Str, wilds: Int, parts: Str) -> Bool {
  lines = deck.words().map(word => "copies of card {word[..1]} {word[1..]}: 4\n").join("")
  game = description.parse(
    "suits: a b c d\nranks: 1..9\ncopies: 0\n{lines}hand: 1\nC = {parts}"
  ) catch mistake {
    panic("{mistake.message}")
  }

  real = samples.hand(hand)
  find(Stock.new(game), game.combinations[0].parts, real, wilds) is not none
}

test "a wild card's rank and suit have to be those of one card" {
  expect makes("1a 2a 3a 3b", "1a 2a", 1, "run 3 + flush 3")
  expect not makes("1a 2a 3b", "1a 2a", 1, "run 3 + flush 3")
  expect makes("1a 2a 3b", "1a 2a", 2, "run 3 + flush 3")
}

test "a suit moves to another wild card to make room" {
  deck = each("1a 2a 2b", "1a 1b 2a", "1b 2a 2b", "1a 1b 2b")
  expect makes(deck, "", 2, "run 2 + flush 1 + flush 1")
}

test "the largest group isn't always the one to build on" {
  expect makes("1a 1b 2c", "1a 1b 2c", 2, "set 3 + flush 3")
  expect makes("1a 1b 1c 5d 6d 7d", "1a 1b 1c 5d", 2, "suited run 3 + set 3")
  expect makes("1a 1b 5c", "1a 1b", 3, "suited set 3 + set 3 + set 2")
}

test "a wild card that copies a card can't lengthen a run, but can fill a set or a flush" {
  deck = "1a 2a 3a 4a 1b 2b 3b 4b"
  expect not makes(deck, "1a 2b 3a", 1, "run 4 + suited set 2")
  expect makes(deck, "1a 2b 3a", 2, "run 4 + suited set 2 + set 2 + flush 4")
  expect makes(deck, "", 4, "suited set 2 + suited set 2 + run 2 + flush 2 + flush 2")
}

test "each part of one shape needs a key that the deck has" {
  expect makes("1a 2a", "", 20, "set 10 + set 10")
  expect not makes("1a 2a", "", 20, "set 1 + set 1 + set 1")
  expect not makes("1a 2a", "", 20, "flush 1 + flush 1")
}
