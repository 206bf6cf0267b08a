// Running totals of the hands that held each combination.
import masks
import ./block { Plane, Word, words }
import ./counting { Counter, Workspace }

// A count in eight parts, which fill a vector and are only added up at the end.
type Count = [u64; 8]

inline fn add_hands(edit count: Count, hands: Plane) {
  var sum = count
  for first in 0..words by 8 {
    for part in 0..8 { sum[part] +%= u64(hands[first + part].count_ones()) }
  }

  count = sum
}

fn add_count(edit count: Count, more: Count) {
  for part in 0..8 { count[part] += more[part] }
}

pub type Total {
  holders: Count = [0; 8],
  pub readonly first: Int? = none,  // the place among all the deals of the earliest of them
}

pub fn Total.count(self) -> Size { Size(@holders.sum()) }

fn Total.note_holder(edit self, number: Int) { @first = min(number, @first else number) }

pub type Totals { scorers: Count = [0; 8], pub readonly combinations: List<Total> }

pub fn Totals.new(combinations: Size) -> Totals {
  Totals { combinations: List.filled(combinations, Total {}) }
}

// How many hands held any combination.
pub fn Totals.scored(self) -> Int { Int(@scorers.sum()) }

// Adds the `dealt` hands of the block that was last inspected. Each of them is number
// `start + hand_at(word, bit)` of the deals.
pub simd fn Totals.add_block(
  edit self,
  counter: Counter,
  work: Workspace,
  dealt: Plane,
  start: Int,
  hand_at: fn(Word, Int) -> Int,
) {
  var scorers = block.no_hands
  for at, edit total in @combinations {
    holders = counter.holders(work, at, dealt)
    add_hands(edit total.holders, holders)
    for word in 0..words { scorers[word] |= holders[word] }

    // Stretches are dealt side by side, so an earlier hand can turn up after a later one.
    if total.first is some(first) and first < start { continue }
    var any: u64 = 0
    for word in 0..words { any |= holders[word] }
    if any == 0 { continue }
    again = counter.holders(work, at, dealt)
    for word in 0..words {
      var bits = again[word]
      while bits != 0 {
        total.note_holder(start + hand_at(word, masks.first_set_bit(bits)))
        bits = masks.clear_first_set_bit(bits)
      }
    }
  }

  add_hands(edit @scorers, scorers)
}

pub fn Totals.add(edit self, other: Totals) {
  require other.combinations.size == @combinations.size

  add_count(edit @scorers, other.scorers)
  for at, more in other.combinations {
    add_count(edit @combinations[at].holders, more.holders)
    if more.first is some(number) { @combinations[at].note_holder(number) }
  }
}
