// What a sample of deals can and can't tell about the true odds.

// Two counts from the same deals differ only by the hands that held just one of the combinations.
// If they were equally likely, each such hand would be a coin toss, and the gap would seldom pass
// three standard deviations (McNemar's test). The tally doesn't say how many tosses there were, so
// this takes the most that there could have been, which errs toward "too close".
pub fn too_close(a: Int, b: Int, deals: Int) -> Bool {
  require 0 <= a <= deals, 0 <= b <= deals

  // A tie, or a lead of a few hands, is never a finding.
  claim if a - b < 10 and b - a < 10 { result }

  // An order passes the test, however many hands held both.
  claim every both: Int {
    if not result and 0 <= both and a + b - both <= deals {
      (a - b) * (a - b) > 9 * ((a - both) + (b - both))
    }
  }

  // A clear lead is a finding.
  claim if (a - b) * (a - b) > 9 * (a + b) { not result }

  held = i128(a) + i128(b)
  tosses = min(held, 2 * i128(deals) - held)
  gap = i128(a - b)
  gap * gap <= 9 * tosses
}

// A clear lead stays clear if either count moves away from the other.
pub proof fn wider_gap_is_clear(lower: Int, low: Int, high: Int, higher: Int, deals: Int) {
  require 0 <= lower <= low <= high <= higher <= deals, not too_close(low, high, deals)
  claim not too_close(lower, higher, deals)
}

// Chances, from 0 to 1.
pub data Interval { low: F64, high: F64 }

// A normal variable is within this many standard deviations of its mean 95% of the time.
const z = 1.959964

// One end of Wilson's score interval, where `side` is -1 or 1.
fn wilson_end(count: F64, deals: F64, side: F64) -> F64 {
  spread = z * (count * (1.0 - count / deals) + z * z / 4.0).sqrt()
  (count + z * z / 2.0 + side * spread) / (deals + z * z)
}

// Returns a 95% confidence interval for the chance of something that was seen. Each end is moved
// out by half a hand, without which it would be too narrow for the rarest combinations.
pub fn interval(count: Int, deals: Int) -> Interval {
  require 1 <= count <= deals

  Interval {
    low: wilson_end(F64(count) - 0.5, F64(deals), -1.0),
    high: if count == deals { 1.0 } else { wilson_end(F64(count) + 0.5, F64(deals), 1.0) },
  }
}

// Anything with a greater chance than this would have turned up in 95% of such runs.
pub fn unseen_limit(deals: Int) -> F64 {
  require deals >= 1

  -(F64(0.05).ln() / F64(deals)).expm1()
}
