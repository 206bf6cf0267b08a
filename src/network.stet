// A sorting network: a fixed list of comparisons that sorts any hand, so that every lane can take
// the same steps.
import ./batch { Rows, lanes }
import ./game { HandSize, max_hand_size }

type Wire = Int where 0 <= it < max_hand_size

// Puts the smaller of two keys on the wire `low`, and the larger on `high`.
type Comparator { low: Wire, high: Wire }

pub type Network { comparators: List<Comparator> }

// Builds Batcher's merge exchange, which suits any size (Knuth's algorithm 5.2.2M).
pub fn Network.new(size: HandSize) -> Network {
  var comparators = List<Comparator>()
  passes = (size - 1).bit_width()
  for pass in reverse 0..passes {
    stride = 1 << pass
    for low in 0..size - stride {
      if (low & stride) == 0 { comparators.push(Comparator { low, high: low + stride }) }
    }

    for merge in reverse pass + 1..passes {
      distance = (1 << merge) - stride
      for low in 0..size - distance {
        if (low & stride) != 0 { comparators.push(Comparator { low, high: low + distance }) }
      }
    }
  }

  Network { comparators }
}

// Sorts every lane's hand, so that row 0 has its smallest key.
pub simd fn Network.sort(self, edit keys: Rows) {
  for comparator in @comparators {
    var smaller = [u16(0); lanes], larger = [u16(0); lanes]
    for lane in 0..lanes {
      smaller[lane] = min(keys[comparator.low][lane], keys[comparator.high][lane])
      larger[lane] = max(keys[comparator.low][lane], keys[comparator.high][lane])
    }

    keys[comparator.low] = smaller
    keys[comparator.high] = larger
  }
}
