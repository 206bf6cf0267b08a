// Why a network sorts every hand if it sorts every input of zeros and ones. Mark the keys that are
// at least some threshold. A comparator does to the marks what it does to the keys, so if two keys
// came out in the wrong order, a threshold between them would give unsorted marks.
part of network

spec fn exchanged(keys: [Int], comparator: Comparator) -> [Int] {
  claim result.size == keys.size, is_permutation(result, keys)

  Comparator { low, high } = comparator
  if low >= keys.size or high >= keys.size or keys[low] <= keys[high] { return keys }
  keys.swapped(low, high)
}

// What a stage's comparators make of the keys, from number `at` on.
spec fn keys_after_stage(stage: Stage, at: Int, keys: [Int]) -> [Int] {
  require 0 <= at <= longest_stage
  decreases longest_stage - at
  claim result.size == keys.size, is_permutation(result, keys)

  if at == longest_stage or stage[at].low == stage[at].high { return keys }
  keys_after_stage(stage, at + 1, exchanged(keys, stage[at]))
}

spec fn keys_after(stages: Stages, count: Int, keys: [Int]) -> [Int] {
  require 0 <= count <= max_hand_size
  claim result.size == keys.size, is_permutation(result, keys)

  if count == 0 { return keys }
  keys_after_stage(stages[count - 1], 0, keys_after(stages, count - 1, keys))
}

// A list of any size, whose numbers can be of any size.
spec data AnyKeys { keys: List<Int> }

spec fn sorts(stages: Stages, size: HandSize) -> Bool {
  opaque

  every hand: AnyKeys {
    if hand.keys.size == size { keys_after(stages, size, hand.keys) == ascending(hand.keys) }
  }
}

spec fn bits_exchanged(wires: [u64], comparator: Comparator) -> [u64] {
  require wires.size == max_hand_size
  claim result.size == max_hand_size

  Comparator { low, high } = comparator
  wires.with_item_at(low, wires[low] & wires[high]).with_item_at(high, wires[low] | wires[high])
}

spec fn bits_after_stage(stage: Stage, at: Int, wires: [u64]) -> [u64] {
  require 0 <= at <= longest_stage, wires.size == max_hand_size
  decreases longest_stage - at
  claim result.size == max_hand_size

  if at == longest_stage or stage[at].low == stage[at].high { return wires }
  bits_after_stage(stage, at + 1, bits_exchanged(wires, stage[at]))
}

spec fn bits_after(stages: Stages, count: Int, wires: [u64]) -> [u64] {
  require 0 <= count <= max_hand_size, wires.size == max_hand_size
  claim result.size == max_hand_size

  if count == 0 { return wires }
  bits_after_stage(stages[count - 1], 0, bits_after(stages, count - 1, wires))
}

spec fn trial_wires(group: u64) -> [u64] {
  claim result.size == max_hand_size
  claim every wire in 0..max_hand_size { result[wire] == trial_wire(group, wire) }

  List.filled_by(max_hand_size, wire => trial_wire(group, wire))
}

spec fn passes_group(stages: Stages, size: HandSize, group: u64) -> Bool {
  wires = bits_after(stages, size, trial_wires(group))
  every wire in 1..size { (wires[wire - 1] & ~wires[wire]) == 0 }
}

spec fn stays_within(stage: Stage, size: Int) -> Bool {
  every at in 0..longest_stage { stage[at].low < size and stage[at].high < size }
}

// This bit of each wire says whether its key is at least the threshold.
spec fn marks(wires: [u64], bit: Int, keys: [Int], threshold: Int) -> Bool {
  keys.size <= wires.size == max_hand_size
    and every at in 0..keys.size { has_bit(wires[at], bit) == (keys[at] >= threshold) }
}

proof fn stage_keeps_marks(
  stage: Stage,
  at: Int,
  wires: [u64],
  bit: Int,
  keys: [Int],
  threshold: Int,
) {
  require 0 <= at <= longest_stage,
    stays_within(stage, keys.size),
    marks(wires, bit, keys, threshold)
  decreases longest_stage - at
  claim marks(bits_after_stage(stage, at, wires), bit, keys_after_stage(stage, at, keys), threshold)

  if at < longest_stage and stage[at].low != stage[at].high {
    next_wires = bits_exchanged(wires, stage[at])
    stage_keeps_marks(stage, at + 1, next_wires, bit, exchanged(keys, stage[at]), threshold)
  }
}

proof fn stages_keep_marks(
  stages: Stages,
  count: Int,
  wires: [u64],
  bit: Int,
  keys: [Int],
  threshold: Int,
) {
  require 0 <= count <= max_hand_size, marks(wires, bit, keys, threshold)
  require every stage in 0..max_hand_size { stays_within(stages[stage], keys.size) }
  claim marks(bits_after(stages, count, wires), bit, keys_after(stages, count, keys), threshold)

  if count > 0 {
    stages_keep_marks(stages, count - 1, wires, bit, keys, threshold)
    wires_so_far = bits_after(stages, count - 1, wires)
    keys_so_far = keys_after(stages, count - 1, keys)
    stage_keeps_marks(stages[count - 1], 0, wires_so_far, bit, keys_so_far, threshold)
  }
}

// The number of the input that marks the first `count` keys.
spec fn trial_number(keys: [Int], threshold: Int, count: Int) -> u64 {
  require 0 <= count <= keys.size <= max_hand_size
  claim result < u64(1) << count
  claim every at in 0..count { has_bit(result, at) == (keys[at] >= threshold) }

  if count == 0 { return 0 }
  trial_number(keys, threshold, count - 1)
    | (if keys[count - 1] >= threshold { u64(1) <<% (count - 1) } else { 0 })
}

proof fn trial_has_its_digits(number: u64, wire: Wire) {
  claim has_bit(trial_wire(number >> 6, wire), Int(number & 63)) == has_bit(number, wire) by bits
}

spec fn passes_every_trial(stages: Stages, size: HandSize) -> Bool {
  (every stage in 0..max_hand_size { stays_within(stages[stage], size) })
    and every group in u64(0)..((u64(1) << size) >> 6) + 1 { passes_group(stages, size, group) }
}

proof fn neighbors_are_in_order(stages: Stages, size: HandSize, keys: [Int], at: Int) {
  require passes_every_trial(stages, size), keys.size == size, 1 <= at < size
  claim keys_after(stages, size, keys)[at - 1] <= keys_after(stages, size, keys)[at]

  threshold = keys_after(stages, size, keys)[at - 1]
  number = trial_number(keys, threshold, size)
  (wires, bit) = (trial_wires(number >> 6), Int(number & 63))
  prove every wire in 0..size { has_bit(wires[wire], bit) == has_bit(number, wire) } by {
    trial_has_its_digits(number, wire)
  }

  stages_keep_marks(stages, size, wires, bit, keys, threshold)
}

proof fn sorts_these(stages: Stages, size: HandSize, keys: [Int]) {
  require passes_every_trial(stages, size), keys.size == size
  claim keys_after(stages, size, keys) == ascending(keys)

  sorted = keys_after(stages, size, keys)
  prove every at in 1..size { sorted[at - 1] <= sorted[at] } by {
    neighbors_are_in_order(stages, size, keys, at)
  }

  lists.only_one_order(keys, sorted)
}

proof fn zeros_and_ones_suffice(stages: Stages, size: HandSize) {
  require passes_every_trial(stages, size)
  claim sorts(stages, size)

  prove every hand: AnyKeys {
    if hand.keys.size == size { keys_after(stages, size, hand.keys) == ascending(hand.keys) }
  } by {
    sorts_these(stages, size, hand.keys)
  }
}
