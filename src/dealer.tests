fn hands(deck: [u16], hand_size: HandSize, seed: Int, batches: Int) -> List<List<u16>> {
  var rng = random.new(seed), keys = batch.empty_rows(), dealt = List<List<u16>>()
  for _ in 0..batches {
    deal(edit rng, deck, hand_size, edit keys)
    for lane in 0..lanes {
      dealt.push(List.filled_by(hand_size, at => keys[at][lane]).sorted())
    }
  }

  dealt
}

fn numbered(size: Size) -> List<u16> { List.filled_by(size, at => u16(at)) }

// Pearson's statistic, for counts that should all be equal.
fn chi_squared(counts: [Int]) -> F64 {
  expected = F64(counts.sum()) / F64(counts.size)
  var total = 0.0
  for count in counts { total += (F64(count) - expected).powi(2) / expected }
  total
}

test "no hand has more copies of a card than the deck" (
  first: u8,
  others: List<u8>,
  size: HandSize,
  seed: Int,
) {
  deck = ([first] + others).map(card => u16(card % 8))
  for hand in hands(deck, min(size, deck.size), seed, 1) {
    for card in hand {
      expect hand.count(key => key == card) <= deck.count(key => key == card)
    }
  }
}

test "a hand as large as the deck is the whole deck" {
  size = each(1..=20)
  expect hands(numbered(size), size, size, 1).all(hand => hand == numbered(size))
}

test "every hand is equally likely" {
  var counts = Map<List<u16>, Int>()
  for hand in hands(numbered(7), 3, 1, 500) { counts.increment(hand) }
  expect counts.size == 35
  expect chi_squared(counts.values()) < 65.2  // A fair dealer passes this 999 times in 1,000.
}

// Without the redraws, every third card of this deck would come up twice as often as the others.
test "a deck that doesn't divide 65,536 is dealt evenly" {
  var counts = [0; 3]
  for hand in hands(numbered(49_152), 1, 1, 200) { counts[hand[0] % 3] += 1 }
  expect chi_squared(counts) < 13.8  // likewise
}

test "both ends of the largest deck are dealt" {
  dealt = hands(numbered(max_deck_size), 20, 1, 400)
  expect dealt.any(hand => hand[0] == 0)
  expect dealt.any(hand => hand[19] == max_deck_size - 1)
}
