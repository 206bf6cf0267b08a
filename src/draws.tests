import ./batch { lanes }
import ./dealer

// Checks the numbers of each round, and that the generators end up in the same states.
fn expect_plain_draws(generators: [random.Rng], bounds: [Bound]) {
  var all = Generators.new(stretch => generators[stretch])
  var rows = List<Draws>.filled(bounds.size, [[0; 64]; vectors])
  all.draw(bounds.map(Round.new), edit rows)

  var plain_generators = copy generators
  for at, bound in bounds {
    var plain_rows = [[u16(0); lanes]; stretches]
    for stretch, edit rng in plain_generators {
      dealer.draw_below(edit rng, bound, edit plain_rows[stretch])
    }

    for vector, bytes in rows[at] {
      expect bytes.map(byte => u16(byte))
        == List.filled_by(64, byte => plain_rows[stretch_at(byte)][lane_at(vector, byte)])
    }
  }

  expect all == Generators.new(stretch => plain_generators[stretch])
}

fn streams(seed: Int) -> List<random.Rng> {
  List.filled_by(stretches, stretch => random.stream(seed, stretch))
}

test "each stretch draws what the plain dealer does" (seed: Int, bounds: [Bound; 6]) {
  expect_plain_draws(streams(seed), bounds)
}

test "every bound agrees" {
  expect_plain_draws(streams(1), List.filled_by(255, at => at + 1))
}

// One number in 290 is biased with this bound, so a batch often has several.
test "biased numbers are drawn again in the same order" {
  expect_plain_draws(streams(2), List.filled(200, 241))
}

// Returns a generator whose seventeenth word is zero, by running one backward from there.
fn zero_after_a_batch(seed: Int) -> random.Rng {
  var rng = random.new(seed)
  var a = rng.next(), b = u64(0), c = rng.next(), d = rng.next()
  for _ in 0..16 {
    mixed = d.rotate_right(45)
    spread = b ^ c
    earlier_b = spread ^ (spread <<% 17) ^ (spread <<% 34) ^ (spread <<% 51)
    (a, b, c, d) = (a ^ mixed, earlier_b, b ^ a ^ mixed ^ earlier_b, mixed ^ earlier_b)
  }

  random.Rng.from_stand_in((a, b, c, d)) else panic("the state isn't all zeros")
}

test "a second draw that's biased too is drawn a third time" {
  first = each(0..8) * stretches
  generators = List.filled_by(stretches, stretch => zero_after_a_batch(first + stretch))
  var rng = copy generators[0]
  for _ in 0..16 { _ = rng.next() }
  expect rng.next() == 0
  expect_plain_draws(generators, [241])
}
