// Deals many hands on all cores, and tallies what they hold. The deals depend only on the deck, the
// hand size and the seed, so the vector code and the plain version can be given the same ones.
import parallel
import random
import ./batch { Rows, lanes }
import ./counting { Counter, Workspace }
import ./dealer
import ./game { Game }
import ./plain
import ./tally { Tally }

pub type Deals = Int where it >= 1

// Each stretch of deals has a generator of its own, so that any core can deal it. Changing this
// changes what a seed deals.
const stretch_size = 256 * lanes
const parallel_parts = 128

type BatchSize = Int where 1 <= it <= lanes

// Deals one stretch. Only the first `size` lanes of a batch count, since the last may not be full.
fn deal_stretch(
  game: Game,
  deck: [u16],
  deals: Deals,
  seed: Int,
  stretch: Int,
  visit: fn(Rows, BatchSize),
) {
  var rng = random.stream(seed, stretch), keys = batch.empty_rows()
  total = min(stretch_size, deals - stretch * stretch_size)
  for done in 0..total by lanes {
    dealer.deal(edit rng, deck, game.hand_size, edit keys)
    visit(keys, min(lanes, total - done))
  }
}

// `holders` has a bit for each lane that holds each combination.
simd fn add_batch(game: Game, keys: Rows, size: BatchSize, holders: [u64], edit tally: Tally) {
  in_use = u64.max_value() >> (lanes - size)
  var scored: u64 = 0
  for at, edit seen in tally.sightings {
    found = holders[at] & in_use
    scored |= found
    seen.count += found.count_ones()
    if seen.example is none and found != 0 {
      seen.example = batch.hand_in(keys, game.hand_size, found.trailing_zeros()).sorted()
    }
  }

  tally.deals += size
  tally.scoreless += size - scored.count_ones()
}

pub fn simulate_deals(game: Game, deals: Deals, seed: Int) -> Tally {
  deck = game.deck.map(batch.key_of)
  counter = Counter.new(game)
  parallel.fold(
    deals.ceil_div(stretch_size),
    parallel_parts,
    Tally.new(game),
    (edit tally, stretch) => {
      var work = Workspace.new()
      deal_stretch(game, deck, deals, seed, stretch, (keys, size) => {
        counter.inspect(keys, edit work)
        add_batch(game, keys, size, work.holders, edit tally)
      })
    },
    (edit tally, take later) => tally.add(later),
  )
}

// Gives the same deals to the plain version, one hand after another.
pub fn simulate_plainly(game: Game, deals: Deals, seed: Int) -> Tally {
  deck = game.deck.map(batch.key_of)
  var tally = Tally.new(game)
  for stretch in 0..deals.ceil_div(stretch_size) {
    deal_stretch(game, deck, deals, seed, stretch, (keys, size) => {
      for lane in 0..size {
        plain.add_hand(game, batch.hand_in(keys, game.hand_size, lane), edit tally)
      }
    })
  }

  tally
}
