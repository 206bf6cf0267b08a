// Deals many hands on all cores, and tallies what they hold. The deals depend only on the deck, the
// hand size and the seed, so the vector code and the plain version can be given the same ones.
import masks
import parallel
import random
import ./batch { Rows, lanes }
import ./block { Sorted, Word, stretch_size }
import ./counting { Counter, Workspace }
import ./dealer
import ./game { Card, Combination, Game, joker }
import ./narrow
import ./plain
import ./rules
import ./shortfalls { WildCounter, WildWorkspace }
import ./stock { Stock }
import ./tally { Sightings, Tally }
import ./totals { Register, Total, Totals }
import ./wide

pub type Deals = Int where it >= 1

const parallel_parts = 256

type BatchSize = Int where 1 <= it <= lanes

// Deals one stretch. Only the first `size` lanes of a batch count, since the last may not be full.
fn deal_stretch(
  deck: dealer.Deck,
  deals: Deals,
  seed: Int,
  stretch: Int,
  visit: fn(Rows, BatchSize),
) {
  var rng = random.stream(seed, stretch), keys = batch.empty_rows()
  total = min(stretch_size, deals - stretch * stretch_size)
  for done in 0..total by lanes {
    deck.deal(edit rng, edit keys)
    visit(keys, min(lanes, total - done))
  }
}

// Deals one hand again, given its place among all the deals.
fn hand_numbered(deck: dealer.Deck, seed: Int, number: Int) -> List<Card> {
  claim deck.game.can_deal(result)

  var rng = random.stream(seed, number / stretch_size), keys = batch.empty_rows()
  for _ in 0..number % stretch_size / lanes { deck.deal(edit rng, edit keys) }

  deck.deal(edit rng, edit keys)
  batch.hand_in(keys, deck.hand_size, number % lanes).sorted()
}

spec fn is_example(game: Game, hand: [Card], combination: Combination) -> Bool {
  game.can_deal(hand) and rules.can_hold(game, hand, combination)
}

fn sightings_of(
  game: Game,
  deck: dealer.Deck,
  stock: Stock,
  seed: Int,
  combination: Combination,
  total: Total,
) -> Sightings {
  proved require identical(deck.game, game), stock.is_from(game)
  claim if result.example is some(hand) { is_example(game, hand, combination) }

  number = total.first else return Sightings { count: total.count }
  example = hand_numbered(deck, seed, number)

  // Nothing proves that this is the hand that was counted, which another dealer may have dealt.
  if not plain.can_hold(game, stock, example, combination) {
    panic("deal {number} was counted for a combination that it doesn't hold")
  }

  Sightings { count: total.count, example }
}

// A bundle is the stretches that are dealt side by side, a block at a time.
const bundle_size = block.stretches * stretch_size

// Counts the bundle whose first hand is number `start`. `deal_block` sorts its next block, with the
// hands where `hand_at` says.
inline fn count_bundle(
  counter: Counter,
  deals: Deals,
  start: Int,
  edit sorted: Sorted,
  edit work: Workspace,
  edit register: Register,
  hand_at: fn(Word, Int) -> Int,
  deal_block: fn(edit Sorted),
) {
  var dealt = block.all_hands
  left = deals - start
  for done in 0..min(left, stretch_size) by block.depth * lanes {
    if left < bundle_size {
      for word in 0..block.words {
        dealt[word] = masks.bitmask_x64(bit => done + hand_at(word, bit) < left)
      }
    }

    deal_block(edit sorted)
    counter.inspect(sorted, edit work)
    register.add_block(counter, work, dealt, start + done, hand_at)
  }
}

type Deck = narrow(narrow.Deck) | wide(wide.Deck)

fn count_without_wild_cards(game: Game, deals: Deals, seed: Int) -> Totals {
  proved require game.lacks_wild_cards()

  counter = Counter.new(game)
  deck: Deck = if narrow.Deck.of(game) is some(fits) {
    :narrow(fits)
  } else {
    :wide(wide.Deck.new(game))
  }

  bundles = deals.ceil_div(bundle_size)
  parts = min(bundles, parallel_parts)
  parallel.fold(
    parts,
    parts,
    Totals.new(game.combinations.size),
    (edit totals, part) => {
      var sorted = Sorted.new(), work = Workspace.new(counter)
      var register = Register.new(game.combinations.size)
      for bundle in bundles * part / parts..bundles * (part + 1) / parts {
        (start, first_stretch) = (bundle * bundle_size, bundle * block.stretches)
        match deck {
          :narrow(cards) => {
            var source = narrow.Dealer.new(seed, first_stretch)
            count_bundle(
              counter,
              deals,
              start,
              edit sorted,
              edit work,
              edit register,
              narrow.hand_at,
              (edit next) => source.deal_block(cards, edit next),
            )
          }
          :wide(cards) => {
            stretches = min((deals - start).ceil_div(stretch_size), block.stretches)
            var source = wide.Dealer.new(seed, first_stretch, stretches)
            count_bundle(
              counter,
              deals,
              start,
              edit sorted,
              edit work,
              edit register,
              wide.hand_at,
              (edit next) => source.deal_block(cards, edit next),
            )
          }
        }
      }

      totals.add(register.totals())
    },
    (edit totals, take later) => totals.add(later),
  )
}

fn count_with_wild_cards(game: Game, deals: Deals, seed: Int) -> Totals {
  counter = WildCounter.new(game)

  // All wild cards count alike, so each is dealt as a joker, from its own place in the deck.
  cards = game.deck.map(card => if game.is_wild(card) { joker } else { card })
  deck = dealer.Deck.new(Game { ..game, deck: cards })
  parallel.fold(
    deals.ceil_div(stretch_size),
    parallel_parts,
    Totals.new(game.combinations.size),
    (edit totals, stretch) => {
      var work = WildWorkspace.new(counter), start = stretch * stretch_size
      deal_stretch(deck, deals, seed, stretch, (keys, size) => {
        counter.inspect(keys, edit work)
        totals.add_wild_batch(work.holders, u64.max_value() >> (lanes - size), start)
        start += size
      })
    },
    (edit totals, take later) => totals.add(later),
  )
}

pub fn simulate_deals(game: Game, deals: Deals, seed: Int) -> Tally {
  // No combination is left out of the tally.
  claim result.sightings.size == game.combinations.size

  // An example is a hand from the deck, and holds the combination that it stands beside.
  // - The second half is checked on every call.
  claim every at, seen in result.sightings {
    if seen.example is some(hand) {
      game.combinations.get(at) is some(combination) and is_example(game, hand, combination)
    }
  }

  totals = if game.has_wild_cards() {
    count_with_wild_cards(game, deals, seed)
  } else {
    count_without_wild_cards(game, deals, seed)
  }

  (deck, stock) = (dealer.Deck.new(game), Stock.new(game))
  sightings = List.filled_by(game.combinations.size, at => {
    sightings_of(game, deck, stock, seed, game.combinations[at], totals.combinations[at])
  })

  Tally { deals, scoreless: deals - totals.scored, sightings }
}

// Gives the same deals to the plain version, one hand after another.
pub fn simulate_plainly(game: Game, deals: Deals, seed: Int) -> Tally {
  (deck, stock) = (dealer.Deck.new(game), Stock.new(game))
  var tally = Tally.new(game)
  for stretch in 0..deals.ceil_div(stretch_size) {
    deal_stretch(deck, deals, seed, stretch, (keys, size) => {
      for lane in 0..size {
        plain.add_hand(game, stock, batch.hand_in(keys, game.hand_size, lane), edit tally)
      }
    })
  }

  tally
}
