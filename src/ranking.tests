expect rank([5, 0, 2, 5, 0, 1]) == Ranking { rarest_first: [5, 2, 0, 3], unseen: [1, 4] }
expect rank([0]) == Ranking { rarest_first: [], unseen: [0] }

test "closeness doesn't pass along a chain" {
  counts: List<Size> = [1000, 1100, 1200, 5000]
  spans = List.filled_by(4, place => close_places(counts, 1_000_000, place))
  expect spans.map(span => (span.first, span.last)) == [(0, 1), (0, 2), (1, 2), (3, 3)]
}

test "a span has exactly the places that are too close" (first: u8, others: List<u8>) {
  counts: List<Size> = ([first] + others).sorted().map(count => Size(count))
  for place in 0..counts.size {
    span = close_places(counts, 255, place)
    for other, count in counts {
      expect (span.first <= other <= span.last) == too_close(counts[place], count, 255)
    }
  }
}

expect clear_leads([7], 100) == []

expect clear_leads([100, 1000, 1100, 1200, 5000, 5000], 1_000_000)
  == [true, false, false, true, false]

test "a lead is clear just where no span reaches across it" (first: u8, others: List<u8>) {
  counts: List<Size> = ([first] + others).sorted().map(count => Size(count))
  spans = List.filled_by(counts.size, place => close_places(counts, 255, place))
  for place, is_clear in clear_leads(counts, 255) {
    expect is_clear == not spans.any(span => span.first <= place < span.last)
  }
}
