// Hands and random games, for the tests of several modules.
import random
import ./description
import ./game { Card, Combination, Game, Part, Shape, Wrap, joker, max_hand_size }

// Reads a hand such as "1a 2c", from a deck whose ranks count from 1 and whose suits count from a.
pub fn hand(words: Str) -> List<Card> {
  words.words().map(word => Card { rank: word[0] - '1', suit: word[1] - 'a' })
}

fn pick<T: Copy>(edit rng: random.Rng, choices: [T]) -> T {
  rng.choice(choices) else panic("there's a choice")
}

fn random_combination(edit rng: random.Rng, hand_size: Int) -> Text {
  var parts = List<Text>()
  for shape in rng.sample(Shape.all, rng.between(1, 2)) {
    times = if shape is :run | :suited_run { 1 } else { rng.between(1, 3) }
    for _ in 0..times {
      largest = min(pick(edit rng, [3, 5, hand_size + 1]), max_hand_size)
      parts.push("{shape.words} {rng.between(1, largest)}")
    }
  }

  parts.join(" + ")
}

// Few ranks and suits are in play, so that hands hold many things. But the lists of names may be as
// long as they can be, with the cards at their two ends, where a byte could overflow.
fn random_names(edit rng: random.Rng, what: Str, in_play: Int) -> Text {
  if rng.below(8) != 0 { return "{what}s: 1..{in_play}\n" }
  low = rng.between(0, in_play)
  unused = List.filled_by(255 - in_play, at => "copies of {what} {low + at + 1}: 0\n")
  "{what}s: 1..255\n{unused.join("")}"
}

pub fn random_game(seed: Int) -> Game {
  var rng = random.new(seed)
  (ranks, suits, copies) = (rng.between(1, 12), rng.between(1, 4), rng.between(1, 3))
  hand_size = rng.between(1, min(ranks * suits * copies, max_hand_size))
  var text = "hand: {hand_size}\ncopies: {copies}\nwrap: {pick(edit rng, Wrap.all).name}\n"
  text += random_names(edit rng, "rank", ranks)
  text += random_names(edit rng, "suit", suits)
  for number in 0..8 {
    text += "C{number} = {random_combination(edit rng, hand_size)}\n"
  }

  description.parse(text) catch mistake { panic("{mistake.message}") }
}

// Returns the game with other combinations, each of one shape, whose sizes and numbers of parts go
// up to a little more than the hand can hold.
pub fn with_repeated_parts(game: Game, seed: Int) -> Game {
  var rng = random.stream(seed, 1)
  combinations = List.filled_by(rng.between(1, 30), number => {
    shape = pick(edit rng, Shape.all)
    size = rng.between(1, min(pick(edit rng, [3, game.hand_size + 1]), max_hand_size))
    times = if shape is :run | :suited_run { 1 } else { rng.between(1, game.hand_size / size + 1) }
    Combination { name: "C{number}", parts: List.filled(times, Part { shape, size }) }
  })

  Game { ..game, combinations }
}

// Returns the game with jokers, other wild cards or both. Some of its cards may be gone too, since
// a wild card can't stand for those.
pub fn with_wild_cards(game: Game, seed: Int) -> Game {
  var rng = random.stream(seed, 2)
  cards = Set.of(game.deck).keys()
  gone = rng.sample(cards, pick(edit rng, [0, 1, cards.size / 2]) % cards.size)
  real = game.deck.filter(card => not gone.has(card))
  wild = rng.sample(real, pick(edit rng, [0, 0, 1, real.size / 4]))
  jokers = max(pick(edit rng, [0, 1, 2, 4, real.size]), Int(wild.is_empty()))
  deck = real + List.filled(max(jokers, game.hand_size - real.size), joker)
  Game { ..game, deck, wild: Set.of(wild) }
}

// Returns a game with wild cards whose combinations mix many kinds of part. It has so few different
// cards that every way to swap a hand's wild cards can be tried.
pub fn tiny_wild_game(seed: Int) -> Game {
  var rng = random.stream(seed, 3)
  (ranks, suits) = pick(edit rng, [(6, 1), (5, 2), (4, 2), (4, 3), (3, 3), (2, 4)])
  hand_size = rng.between(3, 6)
  var text = "ranks: 1..{ranks}\nsuits: 1..{suits}\ncopies: 2\nhand: {hand_size}\n"
  text += "wrap: {pick(edit rng, Wrap.all).name}\n"
  for number in 0..6 {
    var parts = List<Text>()
    for shape in rng.sample(Shape.all, rng.between(1, 4)) {
      times = if shape.is_run() { 1 } else { rng.between(1, 3) }
      for _ in 0..times {
        parts.push("{shape.words} {rng.between(1, hand_size / times)}")
      }
    }

    text += "C{number} = {parts.join(" + ")}\n"
  }

  with_wild_cards(description.parse(text) catch mistake { panic("{mistake.message}") }, seed)
}
