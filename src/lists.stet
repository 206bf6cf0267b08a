// Words for claims about lists, and facts about them.

pub spec fn is_ascending(keys: [Int]) -> Bool {
  every later in 0..keys.size {
    every earlier in 0..later { keys[earlier] <= keys[later] }
  }
}

spec fn inserted(keys: [Int], key: Int) -> [Int] {
  claim result.size == keys.size + 1
  claim is_permutation(result, keys + [key])
  claim if is_ascending(keys) { is_ascending(result) }
  claim if is_ascending(keys) {
    every item in result { item <= max(key, keys.last() else key) }
  }

  last = keys.last() else return [key]
  if last <= key { keys + [key] } else { inserted(keys[..keys.size - 1], key) + [last] }
}

// The keys in order, from the smallest up.
pub spec fn ascending(keys: [Int]) -> [Int] {
  opaque

  claim result.size == keys.size, is_ascending(result), is_permutation(result, keys)

  last = keys.last() else return []
  inserted(ascending(keys[..keys.size - 1]), last)
}

pub proof fn only_one_order(keys: [Int], sorted: [Int]) {
  require is_permutation(sorted, keys), every at in 1..sorted.size { sorted[at - 1] <= sorted[at] }
  claim sorted == ascending(keys)

  permutation_sorted(ascending(keys), sorted, (a, b) => a < b)
}
