import ./description
import ./game { Shape }
import ./narrow
import ./samples

const rare_pair = "suits: a b\nranks: 1..200\nhand: 2\nPair = set 2\nTwins = suited set 2"
const small_deck = "suits: a b\nranks: 1..60\nhand: 2\nPair = set 2\nRun = suited run 2"

test "the tallies equal the plain version's" (seed: Int, extra_deals: u8) {
  game = samples.random_game(seed)
  deals = 1 + Int(extra_deals)
  expect simulate_deals(game, deals, seed) == simulate_plainly(game, deals, seed)
}

test "the tallies are equal if the game ignores suits, or only counts suited things" (seed: Int) {
  usual = samples.with_repeated_parts(samples.random_game(seed), seed)
  by_rank = each(false, true)
  combinations = usual.combinations.filter(combination => {
    (combination.parts[0].shape is :set | :run) == by_rank
  })

  game = Game { ..usual, combinations }
  expect simulate_deals(game, 100, seed) == simulate_plainly(game, 100, seed)
}

test "the tallies are equal at the edges of batches and stretches" {
  game = description.parse(each(rare_pair, small_deck))
  deals =
    each(1, lanes - 1, lanes, lanes + 1, stretch_size, stretch_size + 1, 2 * stretch_size + 70)
  tally = simulate_deals(game, deals, 7)
  expect tally.deals == deals
  expect tally == simulate_plainly(game, deals, 7)
}

test "the tallies are equal where one bundle ends and the next begins" {
  set_time_limit(120s)
  game = description.parse(each(rare_pair, small_deck))
  deals = bundle_size + 70
  expect simulate_deals(game, deals, 7) == simulate_plainly(game, deals, 7)
}

test "the tallies are equal on each side of the limits for bytes" {
  (suits, ranks, size, fits) = each(
    (4, 16, 64, true),
    (4, 16, 65, true),
    (8, 16, 128, true),
    (8, 16, 129, true),
    (4, 32, 192, true),
    (16, 8, 193, true),
    (1, 128, 255, true),
    (128, 1, 255, true),
    (4, 13, 256, false),
    (9, 9, 81, false),
    (8, 17, 136, false),
    (1, 129, 129, false),
  )

  last_card = "copies of card {ranks} {suits}: {size - suits * ranks + 1}"
  var text = "suits: 1..{suits}\nranks: 1..{ranks}\n{last_card}\nhand: 7\nwrap: around"
  for shape in Shape.all {
    for length in 2..=3 { text += "\n{shape.words} {length} = {shape.words} {length}" }
  }

  game = description.parse(text)
  expect (narrow.Deck.of(game) is not none) == fits
  expect simulate_deals(game, 600, 3) == simulate_plainly(game, 600, 3)
}

test "an example comes from the deck and holds its combination" (seed: Int) {
  game = samples.random_game(seed)
  for at, seen in simulate_deals(game, 100, seed).sightings {
    expect (seen.example is none) == (seen.count == 0)
    hand = seen.example else continue
    expect hand.size == game.hand_size
    expect plain.holds(game, hand, game.combinations[at])
    for card in hand {
      expect hand.count(other => other == card) <= game.deck.count(other => other == card)
    }
  }
}

test "a hand's number deals it again, at the edges of batches, stretches and bundles" {
  game = description.parse(rare_pair)
  deck = dealer.Deck.new(game)
  stretch = each(0, 1, block.stretches, 1_000_000)
  var hands = List<List<Card>>()
  deal_stretch(deck, (stretch + 1) * stretch_size, 7, stretch, (keys, size) => {
    for lane in 0..size { hands.push(batch.hand_in(keys, game.hand_size, lane)) }
  })

  for place in [0, lanes - 1, lanes, 5 * lanes + 3, stretch_size - 1] {
    expect hand_numbered(deck, 7, stretch * stretch_size + place) == hands[place].sorted()
  }
}

// Only one of this deck's 7,260 hands is twins, so a later stretch often has it in an earlier
// block.
test "a rare example is the first hand that held its combination" {
  game = description.parse(small_deck + "\ncopies of card 1 a: 2\nTwins = suited set 2")
  seed = each(1..=4)
  expect simulate_deals(game, 2 * stretch_size, seed)
    == simulate_plainly(game, 2 * stretch_size, seed)
}

test "each stretch and each seed has deals of its own" {
  game = description.parse(rare_pair)
  deck = dealer.Deck.new(game)
  var first_rows = Set<List<u16>>()
  for (seed, stretch) in [(0, 0), (0, 1), (1, 0), (1, 1)] {
    deal_stretch(deck, stretch * stretch_size + 1, seed, stretch, (keys, _) => {
      first_rows.add(copy keys[0][..])
    })
  }

  expect first_rows.size == 4
}

test "with wild cards, the tallies equal the plain version's" (seed: Int, extra_deals: u8) {
  set_time_limit(120s)
  usual = samples.with_wild_cards(samples.random_game(seed), seed)
  game = each(usual, samples.with_repeated_parts(usual, seed), samples.tiny_wild_game(seed))
  deals = 1 + Int(extra_deals) % 80
  expect simulate_deals(game, deals, seed) == simulate_plainly(game, deals, seed)
}

test "with wild cards, the tallies are equal at the edges of batches and stretches" {
  usual = description.parse(small_deck)
  game = Game { ..usual, deck: usual.deck + [joker], wild: Set.of([usual.deck[0]]) }
  deals = each(1, lanes - 1, lanes, lanes + 1, stretch_size, 2 * stretch_size + 70)
  expect simulate_deals(game, deals, 7) == simulate_plainly(game, deals, 7)
}

test "making another card wild leaves the first deal alone, and never lowers a count" (
  seed: Int,
  place: u8,
) {
  game = each(samples.random_game(seed), samples.tiny_wild_game(seed))
  var wild = copy game.wild
  wild.add(game.deck[Int(place) % game.deck.size])
  (before, after) = (simulate_deals(game, 1, seed), simulate_deals(Game { ..game, wild }, 1, seed))
  for at, seen in before.sightings {
    if seen.count > 0 { expect after.sightings[at] == seen }
  }

  (fewer, more) =
    (simulate_deals(game, 200, seed), simulate_deals(Game { ..game, wild }, 200, seed))
  expect more.scoreless <= fewer.scoreless
  for at, seen in fewer.sightings { expect more.sightings[at].count >= seen.count }
}
