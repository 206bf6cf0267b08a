// Draws the numbers that src/dealer.stet does, for eight stretches at once and a byte each.
import masks
import random
import ./block { stretches }

type Stretch = Int where 0 <= it < stretches
type Words = [u64; stretches]
type Quarters = [u16; 4 * stretches]  // the same vector, as 16-bit numbers

pub type Bytes = [u8; 64]

// A number for each lane of a batch, in each stretch. `lane_at` says whose each byte is.
pub const vectors = 8
pub type Draws = [Bytes; vectors]

pub type Bound = Int where 1 <= it <= 255

pub fn stretch_at(byte: Int) -> Int { byte / 8 }

// A generator's word serves four lanes, and a vector has the numbers from two words, interleaved.
pub fn lane_at(vector: Int, byte: Int) -> Int { 8 * vector + 4 * (byte % 2) + byte % 8 / 2 }

// std's generator, xoshiro256**, in each 64-bit lane. Its state is a, b, c and d, but c is only
// used to work out the next b, so this keeps that instead and saves an instruction.
pub type Generators { a: Words, b: Words, next_b: Words, d: Words }

// Each lane goes on as `generator` would for its stretch.
pub fn Generators.new(generator: fn(Int) -> random.Rng) -> Generators {
  zeros: Words = [0; stretches]
  var all = Generators { a: zeros, b: zeros, next_b: zeros, d: zeros }
  for at in 0..stretches {
    (a, b, c, d) = generator(at).stand_in()
    (all.a[at], all.b[at], all.next_b[at], all.d[at]) = (a, b, a ^ b ^ c, d)
  }

  all
}

// This multiplies by 5 and by 9, with shifts because vectors multiply 64-bit numbers slowly.
inline fn scramble(b: Words) -> Words {
  var noise: Words = [0; stretches]
  for at in 0..stretches {
    turned = (b[at] +% (b[at] <<% 2)).rotate_left(7)
    noise[at] = turned +% (turned <<% 3)
  }

  noise
}

inline fn step_twice(edit a: Words, edit b: Words, edit next_b: Words, edit d: Words) {
  for at in 0..stretches {
    first = b[at] ^ d[at]
    second = next_b[at] ^ first.rotate_left(45)
    b[at] = a[at] ^ d[at] ^ (b[at] <<% 17)
    a[at] = a[at] ^ first ^ second
    next_b[at] = a[at] ^ next_b[at] ^ (next_b[at] <<% 17)
    d[at] = second.rotate_left(45)
  }
}

inline fn step_only(
  stretch: Stretch,
  edit a: Words,
  edit b: Words,
  edit next_b: Words,
  edit d: Words,
) {
  for at in 0..stretches {
    moves = u64(at) == u64(stretch)
    mixed = b[at] ^ d[at]
    later_b = a[at] ^ d[at] ^ (b[at] <<% 17)
    a[at] = if moves { a[at] ^ mixed } else { a[at] }
    d[at] = if moves { mixed.rotate_left(45) } else { d[at] }
    b[at] = if moves { next_b[at] } else { b[at] }
    next_b[at] = if moves { later_b } else { next_b[at] }
  }
}

inline fn quarters_of(words: Words) -> Quarters {
  var bytes = [u8(0); 64], quarters: Quarters = [0; 32]
  for at in 0..stretches { bytes.store_le64(8 * at, words[at]) }
  for at in 0..32 { quarters[at] = bytes.load_le16(2 * at) }
  quarters
}

inline fn bytes_of(quarters: Quarters) -> Bytes {
  claim every at in 0..32 {
    result[2 * at] == quarters[at] % 256 and result[2 * at + 1] == quarters[at] / 256
  }

  var bytes = [u8(0); 64]
  for at in 0..32 { bytes.store_le16(2 * at, quarters[at]) }
  bytes
}

inline fn low_halves(numbers: Quarters, factor: u16) -> Quarters {
  var halves: Quarters = [0; 32]
  for at in 0..32 { halves[at] = numbers[at] *% factor }
  halves
}

inline fn high_halves(numbers: Quarters, factor: u16) -> Bytes {
  claim every at in 0..32 {
    Int(result[2 * at]) + 256 * Int(result[2 * at + 1]) == Int(numbers[at]) * Int(factor) / 65_536
  }

  var halves: Quarters = [0; 32]
  for at in 0..32 { halves[at] = u16((u32(numbers[at]) * u32(factor)) >> 16) }
  bytes_of(halves)
}

// Adds the odd bytes of `odd` to `even`, which has none. On whole words, that's one instruction.
inline fn interleave(even: Bytes, odd: Bytes) -> Bytes {
  claim every k in 0..64 {
    result[k] == (if k % 2 == 0 { even[k] } else { even[k] | odd[k] })
  }

  var both = [u8(0); 64]
  for at in 0..8 {
    both.store_le64(
      8 * at,
      even.load_le64(8 * at) | (odd.load_le64(8 * at) & 0xff00_ff00_ff00_ff00),
    )
  }

  both
}

// Scales two vectors of 16-bit numbers down to one of bytes.
inline fn scale(even: Quarters, odd: Quarters, bound: u16) -> Bytes {
  proved require 1 <= bound <= 255
  claim every k in 0..64 { result[k] < bound }

  interleave(high_halves(even, bound), high_halves(odd, bound <<% 8))
}

// For each stretch, this has 64 bits. Bit `16 * quarter + word` is set if that number is biased.
inline fn find_biased(lows: [Quarters; 2 * vectors], least_fair: u16) -> Bytes {
  var biased: Quarters = [0; 32]
  for word in 0..2 * vectors {
    bit = u16(1) << word
    for at in 0..32 {
      biased[at] = if lows[word][at] < least_fair { biased[at] +% bit } else { biased[at] }
    }
  }

  bytes_of(biased)
}

// One round of dealing, whose numbers are below `bound`. A product with `bound` is biased if its
// low half is less than `least_fair`, or for 64 bits, `least_fair_word`.
pub type Round { pub readonly bound: u16, least_fair: u16, least_fair_word: u64 }
  claim 1 <= @bound <= 255

pub fn Round.new(bound: Bound) -> Round {
  claim result.bound == bound

  Round {
    bound: u16(bound),
    least_fair: u16(65_536 % bound),
    least_fair_word: (u64.max_value() - u64(bound) + 1) % u64(bound),
  }
}

pub spec fn are_below(row: [Bytes], bound: Int) -> Bool {
  every vector in 0..row.size {
    every k in 0..64 { row[vector][k] < bound }
  }
}

// Fills a row by Lemire's method on 16 bits.
inline fn draw_round(
  round: Round,
  edit row: Draws,
  edit a: Words,
  edit b: Words,
  edit next_b: Words,
  edit d: Words,
) {
  claim are_below(row, round.bound)

  (bound, least_fair) = (round.bound, round.least_fair)
  var lows = [[u16(0); 32]; 2 * vectors], least = [u16.max_value(); 32]
  for vector in 0..vectors {
    invariant every done in 0..vector {
      every k in 0..64 { row[done][k] < bound }
    }

    even = quarters_of(scramble(b))
    odd = quarters_of(scramble(next_b))
    step_twice(edit a, edit b, edit next_b, edit d)
    row[vector] = scale(even, odd, bound)
    even_lows = low_halves(even, bound)
    odd_lows = low_halves(odd, bound)
    for k in 0..32 { least[k] = min(least[k], min(even_lows[k], odd_lows[k])) }
    lows[2 * vector] = even_lows
    lows[2 * vector + 1] = odd_lows
  }

  var unfair = masks.bitmask_x32(k => least[k] < least_fair)
  if unfair == 0 { return }

  // Each biased number is drawn again from a whole word, as `random.Rng.below` does, in the order
  // of its batch's lanes. Only that stretch's generator moves on.
  biased = find_biased(lows, least_fair)
  while unfair != 0 {
    invariant are_below(row, bound)

    stretch = unfair.trailing_zeros() / 4
    unfair &= ~(u32(15) << (4 * stretch))
    var left = biased.load_le64(8 * stretch)
    while left != 0 {
      word = u16.wrap(left | (left >> 16) | (left >> 32) | (left >> 48)).trailing_zeros()
      quarter = ((left >> word) & 0x0001_0001_0001_0001).trailing_zeros() / 16
      noise = scramble(b)[stretch]
      step_only(stretch, edit a, edit b, edit next_b, edit d)
      if noise *% u64(bound) < round.least_fair_word { continue }
      row[word / 2][8 * stretch + 2 * quarter + word % 2] = u8(noise.mul_high(u64(bound)))
      left ^= u64(1) << (16 * quarter + word)
    }
  }
}

// Fills a row for each round.
pub simd fn Generators.draw(edit self, rounds: [Round], edit rows: [Draws]) {
  require rounds.size <= rows.size
  claim every at in 0..rounds.size { are_below(rows[at], rounds[at].bound) }

  var a = @a, b = @b, next_b = @next_b, d = @d
  for at, round in rounds {
    draw_round(round, edit rows[at], edit a, edit b, edit next_b, edit d)
  }

  self = Generators { a, b, next_b, d }
}
