// Deals many hands on all cores, and tallies what they hold. The deals depend only on the deck, the
// hand size and the seed, so the vector code and the plain version can be given the same ones.
import masks
import parallel
import random
import ./batch { Rows, lanes }
import ./block { Sorted, stretch_size }
import ./bundles { bundle_size }
import ./counting { Counter, Workspace }
import ./dealer
import ./game { Card, Combination, Game, joker }
import ./plain
import ./rules
import ./shortfalls { WildCounter, WildWorkspace }
import ./stock { Stock }
import ./tally { Sightings, Tally }
import ./totals { Register, Total, Totals }

pub type Deals = Int where it >= 1

const parallel_parts = 256

type BatchSize = Int where 1 <= it <= lanes

// Deals one stretch. Only the first `size` lanes of a batch count, since the last may not be full.
fn deal_stretch(
  deck: dealer.Deck,
  deals: Deals,
  seed: Int,
  stretch: Int,
  visit: fn(Rows, BatchSize),
) {
  var rng = random.stream(seed, stretch), keys = batch.empty_rows()
  total = min(stretch_size, deals - stretch * stretch_size)
  for done in 0..total by lanes {
    deck.deal(edit rng, edit keys)
    visit(keys, min(lanes, total - done))
  }
}

// Deals one hand again, given its place among all the deals.
fn hand_numbered(deck: dealer.Deck, seed: Int, number: Int) -> List<Card> {
  claim deck.game.can_deal(result)

  var rng = random.stream(seed, number / stretch_size), keys = batch.empty_rows()
  for _ in 0..number % stretch_size / lanes { deck.deal(edit rng, edit keys) }

  deck.deal(edit rng, edit keys)
  batch.hand_in(keys, deck.hand_size, number % lanes).sorted()
}

spec fn is_example(game: Game, hand: [Card], combination: Combination) -> Bool {
  game.can_deal(hand) and rules.can_hold(game, hand, combination)
}

fn sightings_of(
  game: Game,
  deck: dealer.Deck,
  stock: Stock,
  seed: Int,
  combination: Combination,
  total: Total,
) -> Sightings {
  proved require identical(deck.game, game), stock.is_from(game)
  claim if result.example is some(hand) { is_example(game, hand, combination) }

  number = total.first else return Sightings { count: total.count }
  example = hand_numbered(deck, seed, number)

  // Nothing proves that this is the hand that was counted, which another dealer may have dealt.
  if not plain.can_hold(game, stock, example, combination) {
    panic("deal {number} was counted for a combination that it doesn't hold")
  }

  Sightings { count: total.count, example }
}

fn count_bundle(
  deck: bundles.Deck,
  counter: Counter,
  deals: Deals,
  seed: Int,
  bundle: Int,
  edit sorted: Sorted,
  edit work: Workspace,
  edit register: Register,
) {
  proved require deck.can_fill(sorted)
  claim deck.can_fill(sorted)

  start = bundle * bundle_size
  left = deals - start
  var source = bundles.Dealer.new(deck, seed, bundle, left), dealt = block.all_hands
  for done in 0..min(left, stretch_size) by block.depth * lanes {
    invariant identical(source.deck(), deck), deck.can_fill(sorted)

    if left < bundle_size {
      for word in 0..block.words {
        dealt[word] = masks.bitmask_x64(bit => done + deck.hand_at(word, bit) < left)
      }
    }

    source.deal_block(edit sorted)
    counter.inspect(sorted, edit work)
    register.add_block(counter, work, dealt, start + done, (word, bit) => deck.hand_at(word, bit))
  }
}

fn count_without_wild_cards(game: Game, deals: Deals, seed: Int) -> Totals {
  proved require game.lacks_wild_cards()

  (deck, counter) = (bundles.Deck.new(game), Counter.new(game))
  bundle_count = deals.ceil_div(bundle_size)
  parts = min(bundle_count, parallel_parts)
  parallel.fold(
    parts,
    parts,
    Totals.new(game.combinations.size),
    (edit totals, part) => {
      var sorted = Sorted.new(), work = Workspace.new(counter)
      var register = Register.new(game.combinations.size)
      for bundle in bundle_count * part / parts..bundle_count * (part + 1) / parts {
        count_bundle(deck, counter, deals, seed, bundle, edit sorted, edit work, edit register)
      }

      totals.add(register.totals())
    },
    (edit totals, take later) => totals.add(later),
  )
}

fn count_with_wild_cards(game: Game, deals: Deals, seed: Int) -> Totals {
  counter = WildCounter.new(game)

  // All wild cards count alike, so each is dealt as a joker, from its own place in the deck.
  cards = game.deck.map(card => if game.is_wild(card) { joker } else { card })
  deck = dealer.Deck.new(Game { ..game, deck: cards })
  parallel.fold(
    deals.ceil_div(stretch_size),
    parallel_parts,
    Totals.new(game.combinations.size),
    (edit totals, stretch) => {
      var work = WildWorkspace.new(counter), start = stretch * stretch_size
      deal_stretch(deck, deals, seed, stretch, (keys, size) => {
        counter.inspect(keys, edit work)
        totals.add_wild_batch(work.holders, u64.max_value() >> (lanes - size), start)
        start += size
      })
    },
    (edit totals, take later) => totals.add(later),
  )
}

pub fn simulate_deals(game: Game, deals: Deals, seed: Int) -> Tally {
  // No combination is left out of the tally.
  claim result.sightings.size == game.combinations.size

  // An example is a hand from the deck, and holds the combination that it stands beside.
  // - The second half is checked on every call.
  claim every at, seen in result.sightings {
    if seen.example is some(hand) {
      game.combinations.get(at) is some(combination) and is_example(game, hand, combination)
    }
  }

  totals = if game.has_wild_cards() {
    count_with_wild_cards(game, deals, seed)
  } else {
    count_without_wild_cards(game, deals, seed)
  }

  (deck, stock) = (dealer.Deck.new(game), Stock.new(game))
  sightings = List.filled_by(game.combinations.size, at => {
    sightings_of(game, deck, stock, seed, game.combinations[at], totals.combinations[at])
  })

  Tally { deals, scoreless: deals - totals.scored, sightings }
}

// Gives the same deals to the plain version, one hand after another.
pub fn simulate_plainly(game: Game, deals: Deals, seed: Int) -> Tally {
  (deck, stock) = (dealer.Deck.new(game), Stock.new(game))
  var tally = Tally.new(game)
  for stretch in 0..deals.ceil_div(stretch_size) {
    deal_stretch(deck, deals, seed, stretch, (keys, size) => {
      for lane in 0..size {
        plain.add_hand(game, stock, batch.hand_in(keys, game.hand_size, lane), edit tally)
      }
    })
  }

  tally
}
