import ./dealer
import ./description
import ./game { Card }
import ./samples

const sweep = embed "../decks/sweep/"

// Checks one level of a block against the plain dealer's next batch from each stretch.
fn expect_plain_level(game: Game, deck: Deck, drawn: Drawn, level: Level, batches: [batch.Rows]) {
  stride = Int(deck.rank_bits) + 1
  var positions = [[u8(0); 64]; max_hand_size], keys = [[u8(0); 64]; max_hand_size]
  for vector in 0..vectors {
    for round in 0..game.hand_size {
      pick(edit positions, round, drawn[round][vector], deck.newest[round])
    }

    look_up(deck.pages, game.hand_size, positions, edit keys)
    for bit in 0..64 {
      number = hand_at(level * vectors + vector, bit)
      expect number % stretch_size / lanes == level
      hand = batch.hand_in(batches[number / stretch_size], game.hand_size, number % lanes)
      expect keys[..game.hand_size].map(row => {
        Card { rank: u8(Int(row[bit]) % stride), suit: u8(Int(row[bit]) / stride) }
      }) == hand.map(card => Card { ..card, suit: if deck.needs_suits { card.suit } else { 0 } })
    }
  }
}

// Checks the first `count` batches of eight stretches, card by card.
fn expect_plain_deals(game: Game, deck: Deck, seed: Int, first_stretch: Int, count: Int) {
  plain_deck = dealer.Deck.new(game)
  var source = Dealer.new(seed, first_stretch)
  var generators = List.filled_by(stretches, at => random.stream(seed, first_stretch + at))
  var batches = List.filled(stretches, batch.empty_rows())
  for number in 0..count {
    source.generators.draw(deck.rounds, edit source.drawn)
    for at, edit rng in generators { plain_deck.deal(edit rng, edit batches[at]) }
    expect_plain_level(game, deck, source.drawn, number % block.depth, batches)
  }
}

test "the hands are those of the plain dealer" (seed: Int, first_stretch: u32) {
  game = samples.random_game(seed)
  if Deck.of(game) is some(deck) {
    expect_plain_deals(game, deck, seed, first_stretch, block.depth + 1)
  }
}

test "the decks of the sweep fit in bytes, and get the plain dealer's hands" {
  for (_, bytes) in sweep {
    game = description.parse(bytes.utf8_lossy())
    deck = Deck.of(game) else panic("the deck doesn't fit")
    expect_plain_deals(game, deck, 1, 0, 3 * block.depth)
  }
}

// With 241 cards, many numbers are drawn again, so the stretches' generators drift apart.
test "the hands are the plain dealer's to the end of a stretch" {
  set_time_limit(120s)
  game = description.parse(
    "suits: 1..8\nranks: 1..15\ncopies: 2\ncopies of card 1 1: 3\nhand: 3\nFlush = flush 3"
  )
  deck = Deck.of(game) else panic("the deck doesn't fit")
  expect_plain_deals(game, deck, 5, stretches, stretch_size / lanes)
}

test "each bit of a block is a different deal" {
  numbers = List.filled_by(64 * block.words, at => hand_at(at / 64, at % 64))
  run = block.depth * lanes
  expect numbers.sorted() == List.filled_by(numbers.size, at => at / run * stretch_size + at % run)
}
