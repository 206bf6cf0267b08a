// The chance of exactly `count` sightings.
fn binomial(count: Int, deals: Int, chance: F64) -> F64 {
  (hits, misses) = (F64(count), F64(deals - count))
  ways = (F64(deals) + 1.0).ln_gamma() - (hits + 1.0).ln_gamma() - (misses + 1.0).ln_gamma()
  (ways + hits * chance.ln() + misses * (-chance).log1p()).exp()
}

test "a gap has to pass three standard deviations" {
  expect too_close(10_000, 10_428, 10_000_000)
  expect not too_close(10_000, 10_429, 10_000_000)
  expect not too_close(10_429, 10_000, 10_000_000)
}

test "what nearly always turns up is judged by its misses" {
  expect too_close(9_999_990, 9_999_995, 10_000_000)
  expect not too_close(9_999_900, 9_999_995, 10_000_000)
}

expect not too_close(0, Int.max_value(), Int.max_value())
expect too_close(Int.max_value(), Int.max_value(), Int.max_value())

test "equally likely combinations that never overlap are ordered in under 1 run in 200" {
  tosses = each(1..300)
  var risk = 0.0
  for heads in 0..=tosses {
    if not too_close(heads, tosses - heads, 10_000_000) { risk += binomial(heads, tosses, 0.5) }
  }

  expect risk < 0.005
}

test "intervals match Newcombe's published examples" {
  (count, deals, low, high) = each(
    (81, 263, "0.2535", "0.3682"),
    (15, 148, "0.0598", "0.1644"),
    (1, 29, "0.0018", "0.1963"),
    (29, 29, "0.8544", "1.0000"),
  )

  found = interval(count, deals)
  expect (found.low.to_fixed(4), found.high.to_fixed(4)) == (low, high)
}

test "an interval seldom misses the true chance" {
  deals = each(200, 10_000_000)
  chance = each(0.02, 0.06, 0.3, 1.0, 2.5, 7.0, 20.0, 100.0) / F64(deals)
  var risk = 0.0
  for count in 1..=200 {
    found = interval(count, deals)
    if not (found.low <= chance <= found.high) { risk += binomial(count, deals, chance) }
  }

  expect risk < 0.05
}

test "the limit for what never turned up is about three hands in the run" {
  expect (unseen_limit(10_000_000) * 10_000_000.0).to_fixed(3) == "2.996"
  expect unseen_limit(1).to_fixed(3) == "0.950"
}
