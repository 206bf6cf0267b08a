// Orders the combinations by how rarely they turned up.
import ./lists { is_ascending }
import ./sampling { too_close }

// Both lists hold the combinations' positions in the game.
pub data Ranking { rarest_first: List<Int>, unseen: List<Int> }

// Equal counts stay in the description's order.
pub fn rank(counts: [Size]) -> Ranking {
  // A combination is ranked once if it turned up, and is otherwise listed once as unseen.
  claim every id in 0..counts.size {
    result.rarest_first.count_of(id) == (if counts[id] > 0 { 1 } else { 0 })
      and result.unseen.count_of(id) == (if counts[id] > 0 { 0 } else { 1 })
  }

  claim every id in result.rarest_first { 0 <= id < counts.size }
  claim every id in result.unseen { 0 <= id < counts.size }

  // Nothing is ranked above something that was rarer.
  claim every later in 0..result.rarest_first.size {
    every earlier in 0..later {
      counts[result.rarest_first[earlier]] <= counts[result.rarest_first[later]]
    }
  }

  var seen = List<Int>(), unseen = List<Int>()
  for id, count in counts {
    invariant every other in 0..counts.size {
      seen.count_of(other) == (if other < id and counts[other] > 0 { 1 } else { 0 })
        and unseen.count_of(other) == (if other < id and counts[other] == 0 { 1 } else { 0 })
    }

    if count > 0 { seen.push(id) } else { unseen.push(id) }
  }

  Ranking { rarest_first: seen.sorted_by(id => counts[id]), unseen }
}

// The places from `first` to `last`, counting from 0.
pub data Span { first: Int, last: Int }

// Returns the places that are too close to order against this one, which include itself. They're
// always next to each other, since `counts` is in ascending order.
pub fn close_places(counts: [Size], deals: Int, place: Int) -> Span {
  require 0 <= place < counts.size
  require every count in counts { count <= deals }

  // No place that's too close is left out.
  claim every other in 0..counts.size {
    if too_close(counts[place], counts[other], deals) { result.first <= other <= result.last }
  }

  // The span reaches no further than it has to.
  claim 0 <= result.first <= place <= result.last < counts.size
  claim too_close(counts[place], counts[result.first], deals)
  claim too_close(counts[place], counts[result.last], deals)

  var span = Span { first: place, last: place }
  for other, count in counts {
    if too_close(counts[place], count, deals) {
      span = Span { first: min(span.first, other), last: max(span.last, other) }
    }
  }

  span
}

// Says of each place but the last whether it's clearly rarer than the next one.
pub fn clear_leads(counts: [Size], deals: Int) -> List<Bool> {
  require counts.size > 0
  require every count in counts { count <= deals }

  claim result.size == counts.size - 1
  claim every place in 0..result.size {
    result[place] == not too_close(counts[place], counts[place + 1], deals)
  }

  // No clear lead comes between two places that are too close to order, however far apart they are.
  claim every place in 0..result.size, above in 0..=place, below in place + 1..counts.size {
    if is_ascending(counts) and result[place] { not too_close(counts[above], counts[below], deals) }
  } by {
    if is_ascending(counts) and result[place] {
      sampling.wider_gap_is_clear(
        counts[above],
        counts[place],
        counts[place + 1],
        counts[below],
        deals,
      )
    }
  }

  List.filled_by(counts.size - 1, place => not too_close(counts[place], counts[place + 1], deals))
}
