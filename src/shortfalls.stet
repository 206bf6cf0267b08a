// Finds which hands of a batch can hold each combination. It's for games with wild cards, and
// src/counting.stet is for the others.
//
// A hand's shortfall is how many cards would have to join its real ones to make the parts of one
// shape. If it has a wild card for each of a combination's shortfalls, it can hold that, and if it
// has too few for any one of them, it can't. Only a mix of shapes can fall between those, and then
// that hand is searched alone.
import masks
import ./batch { ByteRows, Rows, lanes }
import ./game { Aspect, Combination, Game, HandSize, Part, Shape, aspect_of, joker, max_hand_size }
import ./network
import ./packing { bits_for, card_of, key_of, rank_bits, suit_bits }
import ./stock { Stock }
import ./swaps

type Bytes = [u8; lanes]

const joker_key = key_of(joker)

// All of a combination's parts of one shape. A hand has a shortfall for each pattern.
type Pattern =
  | groups(Aspect, wanted: List<u8>)  // `wanted[n]` of them have more than n cards
  | run(Aspect, size: HandSize)

fn Pattern.of(shape: Shape, parts: [Part]) -> Pattern? {
  sizes = parts.filter(part => part.shape == shape).map(part => part.size)
  largest = try sizes.max()
  if shape.is_run() { return :run(aspect_of(shape), largest) }
  :groups(aspect_of(shape), List.filled_by(largest, n => u8(sizes.count(size => size > n))))
}

// By key, the most ranks that a run through that card can cover from there on, including its own.
// It's 0 if no run goes through the card, as for a joker. It's filled in from the stock's keys and
// read with those that were dealt, and src/packing.stet defines both.
type Reaches = List<u8> where it.size == 1 << 16

fn reaches_for(stock: Stock, aspect: Aspect, size: HandSize) -> Reaches {
  var reaches = List.filled(1 << 16, u8(0))
  for start in stock.of(aspect).keys {
    if not stock.has_run(aspect, start, size) { continue }
    for steps in 0..size {
      key = stock.step(start, steps)
      reaches[key] = max(reaches[key], u8(size - steps))
    }
  }

  reaches
}

// `patterns` has positions among the counter's, and is empty if no hand could hold the combination.
type Goal { parts: List<Part>, patterns: List<Int> }

// A game's combinations, prepared for counting. A pattern that several of them share is measured
// once.
pub type WildCounter {
  stock: Stock,
  hand_size: HandSize,
  ranks: u8,
  wraps: Bool,
  patterns: List<Pattern>,
  reaches: List<Reaches?>,  // for each pattern that's a run
  goals: List<Goal>,
}

pub fn WildCounter.new(game: Game) -> WildCounter {
  stock = Stock.new(game)
  wanted = game.combinations.map(combination => {
    if not stock.has_room_for(combination.parts, game.hand_size) { return List<Pattern>() }
    Shape.all.filter_map(shape => Pattern.of(shape, combination.parts))
  })

  patterns = Set.of(wanted.flat_map(its_patterns => its_patterns)).keys()
  reaches: List<Reaches?> = patterns.map(pattern => {
    if pattern is :run(aspect, size) { reaches_for(stock, aspect, size) } else { none }
  })

  goals = List.filled_by(wanted.size, at => Goal {
    parts: game.combinations[at].parts,
    patterns: wanted[at].map(
      pattern => patterns.find(pattern) else panic("every pattern is listed")
    ),
  })

  (hand_size, ranks, wraps) = (game.hand_size, u8(game.ranks.size), game.wrap != :no)
  WildCounter { stock, hand_size, ranks, wraps, patterns, reaches, goals }
}

// The memory that counting works in, which is reused from one batch to the next.
pub type WildWorkspace {
  by_rank: Rows = batch.empty_rows(),
  by_card: Rows = batch.empty_rows(),

  // By aspect, each sorted card's place in its group, from 1 up. A joker's is 0.
  places: [ByteRows; 3] = [[[0; lanes]; max_hand_size]; 3],
  shortfalls: List<Bytes>,          // for each pattern
  pub readonly holders: List<u64>,  // for each combination, a bit for each lane
}

pub fn WildWorkspace.new(counter: WildCounter) -> WildWorkspace {
  WildWorkspace {
    shortfalls: List.filled(counter.patterns.size, [0; lanes]),
    holders: List.filled(counter.goals.size, 0),
  }
}

// Cards are in one group if they have the same key for this aspect.
inline fn find_places(keys: Rows, size: HandSize, aspect: Aspect, edit places: ByteRows) {
  bits = bits_for(aspect)
  var place = [u8(0); lanes], previous = [bits; lanes]
  for at in 0..size {
    for lane in 0..lanes {
      key = keys[at][lane] & bits
      earlier = if key == previous[lane] { place[lane] } else { 0 }
      place[lane] = if key == bits { 0 } else { earlier +% 1 }
      previous[lane] = key
    }

    places[at] = place
  }
}

// With the largest groups given to the largest parts, a card is missing wherever more parts than
// groups reach a size.
inline fn groups_shortfall(places: ByteRows, size: HandSize, wanted: [u8]) -> Bytes {
  var missing = [u8(0); lanes]
  for n, parts in wanted {
    place = u8(n + 1)
    var groups = [u8(0); lanes]
    for at in n..size {
      for lane in 0..lanes { groups[lane] +%= u8(places[at][lane] == place) }
    }

    for lane in 0..lanes { missing[lane] +%= parts.saturating_sub(groups[lane]) }
  }

  missing
}

// Tries each card as the first real one of a run, and counts the different cards within its reach.
inline fn WildCounter.run_shortfall(
  self,
  keys: Rows,
  places: ByteRows,
  reaches: Reaches,
  run_size: HandSize,
) -> Bytes {
  var most = [u8(0); lanes]
  for first in 0..@hand_size {
    var reach = [u8(0); lanes], found = [u8(0); lanes]
    for lane in 0..lanes { reach[lane] = reaches[keys[first][lane]] }

    start = keys[first]
    for at in (if @wraps { 0 } else { first })..@hand_size {
      // The run gets to an earlier card by passing the top rank.
      turn = if at < first { @ranks } else { 0 }
      for lane in 0..lanes {
        key = keys[at][lane]
        is_new = (places[at][lane] == 1) & (((key ^ start[lane]) & suit_bits) == 0)
        found[lane] +%= u8(is_new & (u8.wrap(key -% start[lane]) +% turn < reach[lane]))
      }
    }

    for lane in 0..lanes { most[lane] = max(most[lane], found[lane]) }
  }

  var missing = [u8(0); lanes]
  for lane in 0..lanes { missing[lane] = u8(run_size) -% most[lane] }
  missing
}

// Sorts the hands in both ways, which puts their jokers last, and returns how many each has.
inline fn WildWorkspace.sort(edit self, keys: Rows, size: HandSize) -> Bytes {
  var wilds = [u8(0); lanes]
  for at in 0..size {
    row = keys[at]
    @by_card[at] = row
    for lane in 0..lanes { @by_rank[at][lane] = row[lane] & rank_bits }
    for lane in 0..lanes { wilds[lane] +%= u8(row[lane] == joker_key) }
  }

  network.sort(edit @by_rank, size)
  network.sort(edit @by_card, size)
  find_places(@by_rank, size, :rank, edit @places[Int(Aspect.rank)])
  find_places(@by_card, size, :suit, edit @places[Int(Aspect.suit)])
  find_places(@by_card, size, :card, edit @places[Int(Aspect.card)])
  wilds
}

// Returns those of the `open` lanes whose wild cards can make all the parts at once.
fn WildCounter.search(self, by_card: Rows, wilds: Bytes, parts: [Part], open: u64) -> u64 {
  var left = open, found: u64 = 0
  while left != 0 {
    lane = masks.first_set_bit(left)
    real = by_card[..@hand_size - wilds[lane]].map(row => card_of(row[lane]))
    if swaps.find(@stock, parts, real, wilds[lane]) is not none { found |= u64(1) << lane }
    left = masks.clear_first_set_bit(left)
  }

  found
}

inline fn WildCounter.holders(self, work: WildWorkspace, wilds: Bytes, goal: Goal) -> u64 {
  if goal.patterns.is_empty() { return 0 }

  var total = [u8(0); lanes], largest = [u8(0); lanes]
  for pattern in goal.patterns {
    missing = work.shortfalls[pattern]
    for lane in 0..lanes {
      total[lane] +%= missing[lane]
      largest[lane] = max(largest[lane], missing[lane])
    }
  }

  sure = masks.bitmask_x64(lane => total[lane] <= wilds[lane])
  open = masks.bitmask_x64(lane => largest[lane] <= wilds[lane]) & ~sure
  if open == 0 { sure } else { sure | @search(work.by_card, wilds, goal.parts, open) }
}

// Sets `work.holders`. Each wild card in `keys` has to be given as a joker. No byte here really
// wraps, since five shortfalls of a whole hand come to 100.
pub simd fn WildCounter.inspect(self, keys: Rows, edit work: WildWorkspace) {
  wilds = work.sort(keys, @hand_size)
  for at, pattern in @patterns {
    work.shortfalls[at] = match pattern {
      :groups(aspect, wanted) => groups_shortfall(work.places[Int(aspect)], @hand_size, wanted)
      :run(aspect, size) => {
        sorted = if aspect == :rank { work.by_rank } else { work.by_card }
        reaches = @reaches[at] else panic("a run has its reaches")
        @run_shortfall(sorted, work.places[Int(aspect)], reaches, size)
      }
    }
  }

  for at, goal in @goals { work.holders[at] = @holders(work, wilds, goal) }
}
