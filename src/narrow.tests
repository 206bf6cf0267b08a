import ./dealer
import ./description
import ./game { Card }
import ./samples

const sweep = embed "../decks/sweep/"

// Checks the first batch of every stretch, card by card.
fn expect_plain_deals(game: Game, deck: Deck, seed: Int) {
  var source = Dealer.new(seed, 0)
  source.generators.draw(deck.rounds, edit source.drawn)
  plain_batches = List.filled_by(stretches, stretch => {
    var rng = random.stream(seed, stretch), keys = batch.empty_rows()
    dealer.Deck.new(game).deal(edit rng, edit keys)
    keys
  })

  stride = Int(deck.rank_bits) + 1
  var positions = [[u8(0); 64]; max_hand_size], keys = [[u8(0); 64]; max_hand_size]
  for vector in 0..vectors {
    for round in 0..game.hand_size {
      pick(edit positions, round, source.drawn[round][vector], deck.newest[round])
    }

    look_up(deck.pages, game.hand_size, positions, edit keys)
    for bit in 0..64 {
      number = hand_at(vector, bit)
      hand = batch.hand_in(plain_batches[number / stretch_size], game.hand_size, number % lanes)
      expect keys[..game.hand_size].map(row => {
        Card { rank: u8(Int(row[bit]) % stride), suit: u8(Int(row[bit]) / stride) }
      }) == hand.map(card => Card { ..card, suit: if deck.needs_suits { card.suit } else { 0 } })
    }
  }
}

test "the hands are those of the plain dealer" (seed: Int) {
  game = samples.random_game(seed)
  if Deck.of(game) is some(deck) { expect_plain_deals(game, deck, seed) }
}

test "the decks of the sweep fit in bytes, and get the plain dealer's hands" {
  for (_, bytes) in sweep {
    game = description.parse(bytes.utf8_lossy())
    deck = Deck.of(game) else panic("the deck doesn't fit")
    expect_plain_deals(game, deck, 1)
  }
}
