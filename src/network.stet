// A sorting network: a fixed list of comparisons that sorts any hand, so that every lane can take
// the same steps.
part proofs/network

import ./batch { ByteRows, Rows, byte_lane, lanes, wide_lane }
import ./game { HandSize, max_hand_size }
import ./lists { ascending }

type Wire = Int where 0 <= it < max_hand_size

// Puts the smaller of two keys on the wire `low`, and the larger on `high`.
type Comparator { low: Wire, high: Wire }

// A stage ends at its first comparator that has the same wire at both ends.
type Stage = [Comparator; longest_stage]
type Stages = [Stage; max_hand_size]

const longest_stage = 10

type Network { size: HandSize, stages: Stages }
  claim every stage in 0..max_hand_size { stays_within(@stages[stage], @size) }
  claim sorts(@stages, @size)

// Builds Batcher's merge exchange, which suits any size (Knuth's algorithm 5.2.2M).
fn merge_exchange(size: HandSize) -> List<Comparator> {
  var comparators = List<Comparator>()
  passes = (size - 1).bit_width()
  for pass in reverse 0..passes {
    stride = 1 << pass
    for low in 0..size - stride {
      if (low & stride) == 0 { comparators.push(Comparator { low, high: low + stride }) }
    }

    for merge in reverse pass + 1..passes {
      distance = (1 << merge) - stride
      for low in 0..size - distance {
        if (low & stride) != 0 { comparators.push(Comparator { low, high: low + distance }) }
      }
    }
  }

  comparators
}

// Makes a stage for each card. They grow in length from nothing, as the rounds of dealing do.
fn cut_into_stages(comparators: [Comparator], size: HandSize) -> Stages {
  var stages = [[Comparator { low: 0, high: 0 }; longest_stage]; max_hand_size]
  for stage in 1..size {
    start = comparators.size * stage * (stage - 1) / (size * (size - 1))
    end = comparators.size * (stage + 1) * stage / (size * (size - 1))
    stages[stage][..end - start].copy_from(comparators[start..end])
  }

  stages
}

// 64 inputs of zeros and ones, side by side.
type Trials = [u64; max_hand_size]

// Input number `64 * group + bit` has that number's binary digits on its wires.
fn trial_wire(group: u64, wire: Wire) -> u64 {
  match wire {
    0 => 0xaaaa_aaaa_aaaa_aaaa
    1 => 0xcccc_cccc_cccc_cccc
    2 => 0xf0f0_f0f0_f0f0_f0f0
    3 => 0xff00_ff00_ff00_ff00
    4 => 0xffff_0000_ffff_0000
    5 => 0xffff_ffff_0000_0000
    else => if ((group >> (wire - 6)) & 1) == 1 { u64.max_value() } else { 0 }
  }
}

fn try_stage(edit wires: Trials, stage: Stage) {
  claim wires[..] == bits_after_stage(stage, 0, old wires)

  for at in 0..longest_stage {
    Comparator { low, high } = stage[at]
    if low == high { break }
    (wires[low], wires[high]) = (wires[low] & wires[high], wires[low] | wires[high])
  }
}

fn sorts_group(stages: Stages, size: HandSize, group: u64) -> Bool {
  claim if result { passes_group(stages, size, group) }

  var wires: Trials = [0; max_hand_size]
  for wire in 0..max_hand_size { wires[wire] = trial_wire(group, wire) }
  for stage in 0..size {
    invariant wires[..] == bits_after(stages, stage, trial_wires(group))

    try_stage(edit wires, stages[stage])
  }

  every wire in 1..size { (wires[wire - 1] & ~wires[wire]) == 0 }
}

// A network that sorts every input of zeros and ones sorts every input, so this tries them all.
fn Network.of(stages: Stages, size: HandSize) -> Network? {
  fits = every stage in 0..max_hand_size {
    every at in 0..longest_stage {
      stages[stage][at].low < size and stages[stage][at].high < size
    }
  }

  if not fits { return none }
  for group in 0..((u64(1) << size) >> 6) + 1 {
    invariant every earlier in u64(0)..group { passes_group(stages, size, earlier) }

    if not sorts_group(stages, size, group) { return none }
  }

  proof zeros_and_ones_suffice(stages, size)
  Network { size, stages }
}

type Networks { by_size: [Network; max_hand_size] }
  claim every at in 0..max_hand_size { @by_size[at].size == at + 1 }

fn Network.new(size: HandSize) -> Network {
  claim result.size == size

  Network.of(cut_into_stages(merge_exchange(size), size), size)
    else panic("the network of size {size} doesn't sort")
}

fn Networks.new() -> Networks {
  var by_size = [Network.new(1); max_hand_size]
  for at in 0..max_hand_size { by_size[at] = Network.new(at + 1) }
  Networks { by_size }
}

// As a constant, the networks are tried when the program is built, and can be unrolled.
const networks = Networks.new()

// What the first `count` stages of this size's network make of a hand's keys.
pub spec fn after_stages(size: HandSize, count: Int, keys: [Int]) -> [Int] {
  opaque

  require 0 <= count <= size
  claim if count == 0 { result == keys }
  claim if count == size and keys.size == size { result == ascending(keys) }

  keys_after(networks.by_size[size - 1].stages, count, keys)
}

pub spec fn after_stage(size: HandSize, stage: Int, keys: [Int]) -> [Int] {
  opaque

  require 0 <= stage < size

  keys_after_stage(networks.by_size[size - 1].stages[stage], 0, keys)
}

pub proof fn one_more_stage(size: HandSize, stage: Int, keys: [Int]) {
  require 0 <= stage < size
  claim after_stages(size, stage + 1, keys)
    == after_stage(size, stage, after_stages(size, stage, keys))
}

inline fn exchange_wide(edit keys: Rows, _size: HandSize, comparator: Comparator) {
  proved require comparator.low < _size, comparator.high < _size
  claim every lane in 0..lanes {
    wide_lane(keys, _size, lane) == exchanged(wide_lane(old keys, _size, lane), comparator)
  }

  var smaller = [u16(0); lanes], larger = [u16(0); lanes]
  for lane in 0..lanes {
    smaller[lane] = min(keys[comparator.low][lane], keys[comparator.high][lane])
    larger[lane] = max(keys[comparator.low][lane], keys[comparator.high][lane])
  }

  keys[comparator.low] = smaller
  keys[comparator.high] = larger
}

inline fn sort_wide_stage(edit keys: Rows, size: HandSize, stage: Int) {
  proved require 0 <= stage < size
  claim every lane in 0..lanes {
    wide_lane(keys, size, lane) == after_stage(size, stage, wide_lane(old keys, size, lane))
  }

  comparators = networks.by_size[size - 1].stages[stage]
  for at in 0..longest_stage {
    invariant every lane in 0..lanes {
      keys_after_stage(comparators, at, wide_lane(keys, size, lane))
        == keys_after_stage(comparators, 0, wide_lane(old keys, size, lane))
    }

    if comparators[at].low == comparators[at].high { break }
    exchange_wide(edit keys, size, comparators[at])
  }
}

// Sorts every lane's hand, so that row 0 has its smallest key.
pub simd fn sort(edit keys: Rows, size: HandSize) {
  claim every lane in 0..lanes {
    wide_lane(keys, size, lane) == ascending(wide_lane(old keys, size, lane))
  }

  for stage in 0..size {
    invariant every lane in 0..lanes {
      wide_lane(keys, size, lane) == after_stages(size, stage, wide_lane(old keys, size, lane))
    }

    sort_wide_stage(edit keys, size, stage)
  }
}

inline fn exchange_bytes(edit keys: ByteRows, _size: HandSize, comparator: Comparator) {
  proved require comparator.low < _size, comparator.high < _size
  claim every lane in 0..lanes {
    byte_lane(keys, _size, lane) == exchanged(byte_lane(old keys, _size, lane), comparator)
  }

  (a, b) = (keys[comparator.low], keys[comparator.high])
  var smaller = [u8(0); 64], larger = [u8(0); 64]
  for lane in 0..64 {
    smaller[lane] = min(a[lane], b[lane])

    // This is their maximum, on a part of the processor that the minimum doesn't keep busy.
    larger[lane] = a[lane] ^ b[lane] ^ smaller[lane]
  }

  prove every lane in 0..lanes { larger[lane] == max(a[lane], b[lane]) }
  keys[comparator.low] = smaller
  keys[comparator.high] = larger
}

// Stages 0 to `size - 1`, in turn, sort every lane's hand of bytes.
pub inline fn sort_stage(edit keys: ByteRows, size: HandSize, stage: Int) {
  proved require 0 <= stage < size
  claim every lane in 0..lanes {
    byte_lane(keys, size, lane) == after_stage(size, stage, byte_lane(old keys, size, lane))
  }

  comparators = networks.by_size[size - 1].stages[stage]
  for at in 0..longest_stage {
    invariant every lane in 0..lanes {
      keys_after_stage(comparators, at, byte_lane(keys, size, lane))
        == keys_after_stage(comparators, 0, byte_lane(old keys, size, lane))
    }

    if comparators[at].low == comparators[at].high { break }
    exchange_bytes(edit keys, size, comparators[at])
  }
}
