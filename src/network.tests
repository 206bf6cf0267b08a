import random

test "a network that lacks a comparator is refused" {
  size = each(2..=8)
  var comparators = merge_exchange(size)
  expect Network.of(cut_into_stages(comparators, size), size) is not none
  _ = comparators.remove(each(0..comparators.size))
  expect Network.of(cut_into_stages(comparators, size), size) is none
}

// Bit b of the nth word is bit n of b, so six wires hold all 64 of their inputs at once.
const low_wires: [u64; 6] = [
  0xaaaa_aaaa_aaaa_aaaa,
  0xcccc_cccc_cccc_cccc,
  0xf0f0_f0f0_f0f0_f0f0,
  0xff00_ff00_ff00_ff00,
  0xffff_0000_ffff_0000,
  0xffff_ffff_0000_0000,
]

// A network that sorts every input of zeros and ones sorts every input.
test "the network of each size sorts all inputs of zeros and ones" {
  size = each(1..=max_hand_size)
  comparators = merge_exchange(size)
  var unsorted: u64 = 0
  for high_wires in 0..1 << max(size - 6, 0) {
    var wires = [u64(0); max_hand_size]
    for at in 0..size {
      wires[at] = if at < 6 { low_wires[at] } else { u64.wrap(-((high_wires >> (at - 6)) & 1)) }
    }

    for step in comparators {
      (low, high) = (wires[step.low], wires[step.high])
      (wires[step.low], wires[step.high]) = (low & high, low | high)
    }

    for at in 1..size { unsorted |= wires[at - 1] & ~wires[at] }
  }

  expect unsorted == 0
}

test "each lane is sorted by itself, and the other rows are left alone" (
  size: HandSize,
  seed: Int,
) {
  var rng = random.new(seed), before = batch.empty_rows()
  for edit row in before {
    for edit key in row { key = u16(rng.below(65_536)) }
  }

  var after = copy before
  sort(edit after, size)
  expect after[size..] == before[size..]
  for lane in 0..lanes {
    expect after[..size].map(row => row[lane]) == before[..size].map(row => row[lane]).sorted()
  }
}

test "the stages of each size make up its network" {
  size = each(1..=max_hand_size)
  stages = networks.by_size[size - 1].stages
  expect stages[..size].flat_map(stage => stage.filter(step => step.low != step.high))
    == merge_exchange(size)
}
