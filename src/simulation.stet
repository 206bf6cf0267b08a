// Deals many hands on all cores, and tallies what they hold. The deals depend only on the deck, the
// hand size and the seed, so the vector code and the plain version can be given the same ones.
import masks
import parallel
import random
import ./batch { Rows, lanes }
import ./block { Sorted, Word, stretch_size }
import ./counting { Counter, Workspace }
import ./dealer
import ./game { Card, Game }
import ./narrow
import ./plain
import ./tally { Sightings, Tally }
import ./totals { Totals }
import ./wide

pub type Deals = Int where it >= 1

const parallel_parts = 128

type BatchSize = Int where 1 <= it <= lanes

// Deals one stretch. Only the first `size` lanes of a batch count, since the last may not be full.
fn deal_stretch(
  game: Game,
  deck: [u16],
  deals: Deals,
  seed: Int,
  stretch: Int,
  visit: fn(Rows, BatchSize),
) {
  var rng = random.stream(seed, stretch), keys = batch.empty_rows()
  total = min(stretch_size, deals - stretch * stretch_size)
  for done in 0..total by lanes {
    dealer.deal(edit rng, deck, game.hand_size, edit keys)
    visit(keys, min(lanes, total - done))
  }
}

// Deals one hand again, given its place among all the deals.
fn hand_numbered(game: Game, deck: [u16], seed: Int, number: Int) -> List<Card> {
  var rng = random.stream(seed, number / stretch_size), keys = batch.empty_rows()
  for _ in 0..=number % stretch_size / lanes {
    dealer.deal(edit rng, deck, game.hand_size, edit keys)
  }

  batch.hand_in(keys, game.hand_size, number % lanes).sorted()
}

// A bundle is the stretches that are dealt side by side, a block at a time.
const bundle_size = block.stretches * stretch_size

// Deals one bundle. `deal_block` sorts its next block, with the hands where `hand_at` says.
inline fn count_bundle(
  counter: Counter,
  deals: Deals,
  bundle: Int,
  hand_at: fn(Word, Int) -> Int,
  edit totals: Totals,
  deal_block: fn(edit Sorted),
) {
  var sorted = Sorted.new(), work = Workspace.new(counter), dealt = block.all_hands
  start = bundle * bundle_size
  left = deals - start
  for done in 0..min(left, stretch_size) by block.depth * lanes {
    if left < bundle_size {
      for word in 0..block.words {
        dealt[word] = masks.bitmask_x64(bit => done + hand_at(word, bit) < left)
      }
    }

    deal_block(edit sorted)
    counter.inspect(sorted, edit work)
    totals.add_block(counter, work, dealt, start + done, hand_at)
  }
}

fn count_deals(game: Game, deals: Deals, seed: Int) -> Totals {
  counter = Counter.new(game)
  wide_deck = wide.Deck.new(game)
  narrow_deck = narrow.Deck.of(game)
  parallel.fold(
    deals.ceil_div(bundle_size),
    parallel_parts,
    Totals.new(game.combinations.size),
    (edit totals, bundle) => {
      if narrow_deck is some(deck) {
        var source = narrow.Dealer.new(seed, bundle * block.stretches)
        count_bundle(counter, deals, bundle, narrow.hand_at, edit totals, (edit sorted) => {
          source.deal_block(deck, edit sorted)
        })
      } else {
        var source = wide.Dealer.new(seed, bundle * block.stretches)
        count_bundle(counter, deals, bundle, wide.hand_at, edit totals, (edit sorted) => {
          source.deal_block(wide_deck, edit sorted)
        })
      }
    },
    (edit totals, take later) => totals.add(later),
  )
}

pub fn simulate_deals(game: Game, deals: Deals, seed: Int) -> Tally {
  totals = count_deals(game, deals, seed)
  deck = game.deck.map(batch.key_of)
  sightings = totals.combinations.map(total => Sightings {
    count: total.count(),
    example: total.first.map(number => hand_numbered(game, deck, seed, number)),
  })

  Tally { deals, scoreless: deals - totals.scored(), sightings }
}

// Gives the same deals to the plain version, one hand after another.
pub fn simulate_plainly(game: Game, deals: Deals, seed: Int) -> Tally {
  deck = game.deck.map(batch.key_of)
  var tally = Tally.new(game)
  for stretch in 0..deals.ceil_div(stretch_size) {
    deal_stretch(game, deck, deals, seed, stretch, (keys, size) => {
      for lane in 0..size {
        plain.add_hand(game, batch.hand_in(keys, game.hand_size, lane), edit tally)
      }
    })
  }

  tally
}
