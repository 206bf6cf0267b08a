// A sorting network: a fixed list of comparisons that sorts any hand, so that every lane can take
// the same steps.
import ./batch { Rows, lanes }
import ./game { HandSize, max_hand_size }

type Wire = Int where 0 <= it < max_hand_size

// Puts the smaller of two keys on the wire `low`, and the larger on `high`.
type Comparator { low: Wire, high: Wire }

pub type Network { comparators: List<Comparator> }

// Builds Batcher's merge exchange, which suits any size (Knuth's algorithm 5.2.2M).
pub fn Network.new(size: HandSize) -> Network {
  var comparators = List<Comparator>()
  passes = (size - 1).bit_width()
  for pass in reverse 0..passes {
    stride = 1 << pass
    for low in 0..size - stride {
      if (low & stride) == 0 { comparators.push(Comparator { low, high: low + stride }) }
    }

    for merge in reverse pass + 1..passes {
      distance = (1 << merge) - stride
      for low in 0..size - distance {
        if (low & stride) != 0 { comparators.push(Comparator { low, high: low + distance }) }
      }
    }
  }

  Network { comparators }
}

// Sorts every lane's hand, so that row 0 has its smallest key.
pub simd fn Network.sort(self, edit keys: Rows) {
  for comparator in @comparators {
    var smaller = [u16(0); lanes], larger = [u16(0); lanes]
    for lane in 0..lanes {
      smaller[lane] = min(keys[comparator.low][lane], keys[comparator.high][lane])
      larger[lane] = max(keys[comparator.low][lane], keys[comparator.high][lane])
    }

    keys[comparator.low] = smaller
    keys[comparator.high] = larger
  }
}

// The networks again, as a constant that the compiler can unroll. Each is cut into a stage for each
// card, which grow in length from nothing, as the rounds of dealing do. A stage is padded with
// comparators that have the same wire at both ends.
const stages = cut_into_stages()
const longest_stage = 10

fn cut_into_stages() -> [[[Comparator; longest_stage]; max_hand_size]; max_hand_size] {
  var networks = [[[Comparator { low: 0, high: 0 }; longest_stage]; max_hand_size]; max_hand_size]
  for size in 2..=max_hand_size {
    comparators = Network.new(size).comparators
    for stage in 1..size {
      start = comparators.size * stage * (stage - 1) / (size * (size - 1))
      end = comparators.size * (stage + 1) * stage / (size * (size - 1))
      networks[size - 1][stage][..end - start].copy_from(comparators[start..end])
    }
  }

  networks
}

// Stages 0 to `size - 1`, in turn, sort every lane's hand of bytes.
pub inline fn sort_stage(edit keys: [[u8; 64]; max_hand_size], size: HandSize, stage: Int) {
  for at in 0..longest_stage {
    comparator = stages[size - 1][stage][at]
    if comparator.low == comparator.high { break }
    (a, b) = (keys[comparator.low], keys[comparator.high])
    var smaller = [u8(0); 64], larger = [u8(0); 64]
    for lane in 0..64 {
      smaller[lane] = min(a[lane], b[lane])

      // This is their maximum, on a part of the processor that the minimum doesn't keep busy.
      larger[lane] = a[lane] ^ b[lane] ^ smaller[lane]
    }

    keys[comparator.low] = smaller
    keys[comparator.high] = larger
  }
}
