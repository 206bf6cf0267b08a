// Running totals of the hands that held each combination. Each path adds its hands in its own way:
// - With wild cards, src/shortfalls.stet inspects a batch at a time, for `Totals.add_wild_batch`.
// - Without them, src/counting.stet inspects a block at a time, for `Register.add_block`. The
//   register is turned into `Totals` at the end.
import masks
import ./block { Plane, Word, words }
import ./counting { Counter, Workspace }

// How many hands held a combination, and the place among all the deals of the earliest of them.
pub data Total { count: Size = 0, first: Int? = none }

pub data Totals {
  scored: Size = 0,  // the hands that held any combination
  combinations: List<Total>,
}

pub fn Totals.new(combinations: Size) -> Totals {
  Totals { combinations: List.filled(combinations, Total {}) }
}

fn Total.note_holder(edit self, number: Int) { @first = min(number, @first else number) }

pub fn Totals.add(edit self, other: Totals) {
  require other.combinations.size == @combinations.size

  @scored += other.scored
  for at, more in other.combinations {
    @combinations[at].count += more.count
    if more.first is some(number) { @combinations[at].note_holder(number) }
  }
}

// Adds the `dealt` lanes of a batch that comes after all those so far, and whose first hand is
// number `start` of the deals. `holders` has the lanes that hold each combination.
pub simd fn Totals.add_wild_batch(edit self, holders: [u64], dealt: u64, start: Int) {
  var scorers: u64 = 0
  for at, edit total in @combinations {
    hands = holders[at] & dealt
    scorers |= hands
    total.count += hands.count_ones()
    if total.first is none and hands != 0 { total.first = start + masks.first_set_bit(hands) }
  }

  @scored += scorers.count_ones()
}

// A count in eight parts, which fill a vector. None can be more than the number of deals, so they
// never really wrap.
type Count = [u64; 8]

inline fn add_hands(edit count: Count, hands: Plane) {
  var sum = count
  for first in 0..words by 8 {
    for part in 0..8 { sum[part] +%= u64(hands[first + part].count_ones()) }
  }

  count = sum
}

// Totals in the form that's quickest to add a block to.
pub type Register { scorers: Count = [0; 8], holders: List<Count>, firsts: List<Int> }

const not_yet = Int.max_value()

pub fn Register.new(combinations: Size) -> Register {
  Register {
    holders: List.filled(combinations, [0; 8]),
    firsts: List.filled(combinations, not_yet),
  }
}

fn earliest(hands: Plane, hand_at: fn(Word, Int) -> Int) -> Int {
  var least = not_yet
  for word in 0..words {
    var bits = hands[word]
    while bits != 0 {
      least = min(least, hand_at(word, masks.first_set_bit(bits)))
      bits = masks.clear_first_set_bit(bits)
    }
  }

  least
}

// Adds the `dealt` hands of the block that was last inspected. Each of them is number
// `start + hand_at(word, bit)` of the deals.
pub simd fn Register.add_block(
  edit self,
  counter: Counter,
  work: Workspace,
  dealt: Plane,
  start: Int,
  hand_at: fn(Word, Int) -> Int,
) {
  var scorers = [u64(0); words]
  for at, edit count in @holders {
    if not counter.is_possible(at) { continue }
    holders = counter.holders(work, at, dealt)
    add_hands(edit count, holders)
    for word in 0..words { scorers[word] |= holders[word] }

    // Stretches are dealt side by side, so an earlier hand can turn up after a later one.
    if @firsts[at] < start { continue }
    var any: u64 = 0
    for word in 0..words { any |= holders[word] }
    if any == 0 { continue }

    // Finding the holders again lets the first ones stay in registers.
    @firsts[at] = min(@firsts[at], start + earliest(counter.holders(work, at, dealt), hand_at))
  }

  add_hands(edit @scorers, scorers)
}

pub fn Register.totals(self) -> Totals {
  Totals {
    scored: Size(@scorers.sum()),
    combinations: List.filled_by(@holders.size, at => Total {
      count: Size(@holders[at].sum()),
      first: if @firsts[at] == not_yet { none } else { @firsts[at] },
    }),
  }
}
