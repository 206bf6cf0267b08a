import ./description
import ./samples

const rare_pair = "suits: a b\nranks: 1..200\nhand: 2\nPair = set 2\nTwins = suited set 2"

test "the tallies equal the plain version's" (seed: Int, extra_deals: u8) {
  game = samples.random_game(seed)
  deals = 1 + Int(extra_deals)
  expect simulate_deals(game, deals, seed) == simulate_plainly(game, deals, seed)
}

test "the tallies are equal at the edges of batches and stretches" {
  game = description.parse(rare_pair)
  deals =
    each(1, lanes - 1, lanes, lanes + 1, stretch_size, stretch_size + 1, 2 * stretch_size + 70)
  tally = simulate_deals(game, deals, 7)
  expect tally.deals == deals
  expect tally == simulate_plainly(game, deals, 7)
}

test "the tallies are equal where one bundle ends and the next begins" {
  set_time_limit(120s)
  game = description.parse(rare_pair)
  deals = bundle_size + 70
  expect simulate_deals(game, deals, 7) == simulate_plainly(game, deals, 7)
}

test "an example comes from the deck and holds its combination" (seed: Int) {
  game = samples.random_game(seed)
  for at, seen in simulate_deals(game, 100, seed).sightings {
    expect (seen.example is none) == (seen.count == 0)
    hand = seen.example else continue
    expect hand.size == game.hand_size
    expect plain.holds(game, hand, game.combinations[at])
    for card in hand {
      expect hand.count(other => other == card) <= game.deck.count(other => other == card)
    }
  }
}

test "each stretch and each seed has deals of its own" {
  game = description.parse(rare_pair)
  deck = game.deck.map(batch.key_of)
  var first_rows = Set<List<u16>>()
  for (seed, stretch) in [(0, 0), (0, 1), (1, 0), (1, 1)] {
    deal_stretch(game, deck, stretch * stretch_size + 1, seed, stretch, (keys, _) => {
      first_rows.add(copy keys[0][..])
    })
  }

  expect first_rows.size == 4
}
