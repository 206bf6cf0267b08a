// Finds which hands of a batch hold each combination, by counting along their sorted cards.
import masks
import ./batch { Row, Rows, lanes, rank_bits, suit_bits }
import ./game { Combination, Game, HandSize, Shape }
import ./network { Network }

// Asks for at least `times` groups of this shape that have at least `size` cards each. A full house
// needs one set of three, and two sets of two, since the set of three is also one of those.
type Need { shape: Shape, size: HandSize, times: Size }

fn needs_of(combination: Combination) -> List<Need> {
  combination.parts.map(part => {
    times = combination.parts.count(other => other.shape == part.shape and other.size >= part.size)
    Need { shape: part.shape, size: part.size, times }
  })
}

// Returns the lanes that meet the need, where a group is of keys that agree in `bits`. In sorted
// rows, a group is large enough if its first key agrees with the one `size - 1` rows later.
inline fn with_groups(keys: Rows, hand_size: HandSize, bits: u16, need: Need) -> u64 {
  if need.size > hand_size or need.times > hand_size { return 0 }

  var groups = [u16(0); lanes]
  for lane in 0..lanes {
    groups[lane] = u16(((keys[0][lane] ^ keys[need.size - 1][lane]) & bits) == 0)
  }

  for last in need.size..hand_size {
    first = last + 1 - need.size
    for lane in 0..lanes {
      is_start = ((keys[first][lane] ^ keys[first - 1][lane]) & bits) != 0
      is_large = ((keys[first][lane] ^ keys[last][lane]) & bits) == 0
      groups[lane] +%= u16(is_start & is_large)
    }
  }

  at_least(groups, u16(need.times))
}

inline fn at_least(counts: Row, least: u16) -> u64 {
  masks.bitmask_x64(lane => counts[lane] >= least)
}

// Finds each lane's longest run of consecutive keys. `overhang` is how many ranks at the top may go
// before the lowest one. No count can pass twice the hand's size, so nothing here really wraps.
simd fn find_runs(keys: Rows, hand_size: HandSize, rank_count: u16, overhang: u16, edit out: Row) {
  require rank_count >= 1

  // `length` is that of the run that ends at this card, and `opening` is that of the run that
  // starts at the lowest rank of this card's suit.
  var length = [u16(1); lanes], longest = [u16(1); lanes], opening = [u16(0); lanes]
  for lane in 0..lanes { opening[lane] = u16((keys[0][lane] & rank_bits) == 0) }
  for at in 1..hand_size {
    for lane in 0..lanes {
      key = keys[at][lane]
      previous = keys[at - 1][lane]
      rank = key & rank_bits
      step = key -% previous
      length[lane] = if step <= 1 { length[lane] +% step } else { 1 }
      carried = if ((key ^ previous) & suit_bits) == 0 { opening[lane] } else { 0 }
      opening[lane] = if length[lane] == rank +% 1 { length[lane] } else { carried }
      wrapped = if rank == rank_count - 1 {
        min(length[lane], overhang) +% opening[lane]
      } else {
        0
      }

      longest[lane] = max(longest[lane], max(length[lane], wrapped))
    }
  }

  // A hand with every rank would otherwise count some of them twice.
  for lane in 0..lanes { out[lane] = min(longest[lane], rank_count) }
}

// A game's combinations, prepared for counting. A need that several of them share is tested once.
pub type Counter {
  hand_size: HandSize,
  rank_count: u16,
  overhang: u16,
  network: Network,
  needs: List<Need>,
  needs_by_combination: List<List<Int>>,  // These are positions in `needs`.
}

pub fn Counter.new(game: Game) -> Counter {
  needs = Set.of(game.combinations.flat_map(needs_of)).keys()
  Counter {
    hand_size: game.hand_size,
    rank_count: u16(game.ranks.size),
    overhang: match game.wrap {
      :no => 0
      :ace => 1
      :around => u16(game.ranks.size)
    },
    network: Network.new(game.hand_size),
    needs,
    needs_by_combination: game.combinations.map(combination => {
      needs_of(combination).map(need => needs.find(need) else panic("every need was listed"))
    }),
  }
}

// The memory that counting works in, which is reused from one batch to the next.
pub type Workspace {
  ranks: Rows = batch.empty_rows(),  // the ranks alone, sorted
  cards: Rows = batch.empty_rows(),  // the whole keys, sorted by suit and then by rank
  lanes_by_need: List<u64> = [],

  // For each combination, this has a bit for each lane of the latest batch that holds it.
  pub readonly holders: List<u64> = [],
}

pub fn Workspace.new() -> Workspace { Workspace {} }

pub simd fn Counter.inspect(self, keys: Rows, edit work: Workspace) {
  for at in 0..@hand_size {
    for lane in 0..lanes {
      work.ranks[at][lane] = keys[at][lane] & rank_bits
      work.cards[at][lane] = keys[at][lane]
    }
  }

  @network.sort(edit work.ranks)
  @network.sort(edit work.cards)

  var runs = [u16(0); lanes], suited_runs = [u16(0); lanes]
  find_runs(work.ranks, @hand_size, @rank_count, @overhang, edit runs)
  find_runs(work.cards, @hand_size, @rank_count, @overhang, edit suited_runs)

  work.lanes_by_need.clear()
  for need in @needs {
    work.lanes_by_need.push(match need.shape {
      :set => with_groups(work.ranks, @hand_size, rank_bits, need)
      :flush => with_groups(work.cards, @hand_size, suit_bits, need)
      :suited_set => with_groups(work.cards, @hand_size, suit_bits | rank_bits, need)
      :run => at_least(runs, u16(need.size))
      :suited_run => at_least(suited_runs, u16(need.size))
    })
  }

  work.holders.clear()
  for needs in @needs_by_combination {
    var holders = u64.max_value()
    for need in needs { holders &= work.lanes_by_need[need] }
    work.holders.push(holders)
  }
}
