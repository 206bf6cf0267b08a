// Why the sweeps for runs find just those that src/rules.stet describes.
part of counting

// The arguments of `find_runs`.
spec data Track { keeps: Planes, seconds: Planes, gains: Planes, lead: Int }

// A run of `size` has got to this card.
spec fn Track.reaches(self, word: Word, bit: Int, size: Int, at: Int) -> Bool {
  decreases max(at + 1, 0)

  if at < 0 or at < size - 1 - @lead or at >= max_hand_size { return false }
  if @reaches(word, bit, size, at - 1) and has_bit(@keeps[at][word], bit) { return true }
  if size <= 2 { return has_bit(@seconds[at][word], bit) }
  @reaches(word, bit, size - 1, at - 1) and has_bit(@gains[at][word], bit)
}

spec fn Track.finds(self, word: Word, bit: Int, size: Int, end: Int) -> Bool {
  end > 0 and (@finds(word, bit, size, end - 1) or @reaches(word, bit, size, end - 1))
}

proof fn finds_any(track: Track, word: Word, bit: Int, size: Int, end: Int) {
  claim track.finds(word, bit, size, end) == any at in 0..end { track.reaches(word, bit, size, at) }

  if end > 0 { finds_any(track, word, bit, size, end - 1) }
}

spec fn Track.marks_reached(self, plane: Plane, size: Int, at: Int) -> Bool {
  opaque

  every word in 0..words {
    every bit in 0..64 { has_bit(plane[word], bit) == @reaches(word, bit, size, at) }
  }
}

spec fn Track.marks_found(self, plane: Plane, size: Int, end: Int) -> Bool {
  opaque

  every word in 0..words {
    every bit in 0..64 { has_bit(plane[word], bit) == @finds(word, bit, size, end) }
  }
}

spec fn Track.marks_runs(
  self,
  plane: Plane,
  before: Plane,
  adds: Bool,
  size: Int,
  end: Int,
) -> Bool {
  opaque

  every word in 0..words {
    every bit in 0..64 {
      has_bit(plane[word], bit)
        == (size == 1 or @finds(word, bit, size, end) or (adds and has_bit(before[word], bit)))
    }
  }
}

proof fn one_more_card(
  track: Track,
  size: Int,
  at: Int,
  before: Plane,
  running: Plane,
  found: Plane,
) {
  require 0 <= at, track.marks_found(before, size, at), track.marks_reached(running, size, at)
  require every word in 0..words { found[word] == (before[word] | running[word]) }
  claim track.marks_found(found, size, at + 1)
}

proof fn runs_are_added(
  track: Track,
  size: Int,
  end: Int,
  swept: Plane,
  before: Plane,
  adds: Bool,
  found: Plane,
) {
  require if size == 1 {
    every word in 0..words { swept[word] == u64.max_value() }
  } else {
    track.marks_found(swept, size, end)
  }

  require every word in 0..words {
    found[word] == (if adds { swept[word] | before[word] } else { swept[word] })
  }

  claim track.marks_runs(found, before, adds, size, end)
}

// This card or a later one in its suit can wrap.
spec fn wraps_later(links: Links, word: Word, bit: Int, size: HandSize, at: Int) -> Bool {
  require 0 <= at < size
  decreases size - at

  has_bit(links.can_wrap[at][word], bit)
    or (at + 1 < size
      and has_bit(links.in_suit[at + 1][word], bit)
      and wraps_later(links, word, bit, size, at + 1))
}

spec fn opens_suit(links: Links, word: Word, bit: Int, size: HandSize, at: Int) -> Bool {
  require 0 <= at < size

  wraps_later(links, word, bit, size, at) and not has_bit(links.in_suit[at][word], bit)
}

spec fn leaves_no_gap(links: Links, word: Word, bit: Int, at: Int) -> Bool {
  require 0 <= at < max_hand_size

  has_bit(links.is_same[at][word], bit) or has_bit(links.is_next[at][word], bit)
}

spec fn is_in_highest(links: Links, word: Word, bit: Int, size: HandSize, at: Int) -> Bool {
  require 0 <= at < size
  decreases size - at

  has_bit(links.can_wrap[at][word], bit)
    or (at + 1 < size
      and leaves_no_gap(links, word, bit, at + 1)
      and is_in_highest(links, word, bit, size, at + 1))
}

spec fn is_in_lowest(links: Links, word: Word, bit: Int, size: HandSize, at: Int) -> Bool {
  require 0 <= at < size

  opens_suit(links, word, bit, size, at)
    or (at > 0
      and leaves_no_gap(links, word, bit, at)
      and is_in_lowest(links, word, bit, size, at - 1))
}

// What `find_seconds` and `find_wrapped_gains` work out about a card.
spec type Fact = wraps_on | opens | second | highest_on | high_step | in_lowest | wrapped_gain

spec fn Fact.holds(self, links: Links, word: Word, bit: Int, size: HandSize, at: Int) -> Bool {
  if not (0 <= at < size) { return false }
  (is_next, in_suit) =
    (has_bit(links.is_next[at][word], bit), has_bit(links.in_suit[at][word], bit))
  is_high_step = is_next and is_in_highest(links, word, bit, size, at)
  rises = at > 0 and in_suit and not has_bit(links.is_same[at][word], bit)
  match self {
    :wraps_on => in_suit and wraps_later(links, word, bit, size, at)
    :opens => opens_suit(links, word, bit, size, at)
    :second => is_next or opens_suit(links, word, bit, size, at)
    :highest_on => leaves_no_gap(links, word, bit, at) and is_in_highest(links, word, bit, size, at)
    :high_step => is_high_step
    :in_lowest => is_in_lowest(links, word, bit, size, at)
    :wrapped_gain => is_high_step or (rises and is_in_lowest(links, word, bit, size, at - 1))
  }
}

spec fn marks(plane: Plane, fact: Fact, links: Links, size: HandSize, at: Int) -> Bool {
  opaque

  every word in 0..words {
    every bit in 0..64 {
      has_bit(plane[word], bit) == fact.holds(links, word, bit, size, at)
    }
  }
}

proof fn gains_are_marked(
  links: Links,
  size: HandSize,
  at: Int,
  high: Plane,
  low: Plane,
  gains: Plane,
) {
  require 1 <= at < size,
    marks(high, :high_step, links, size, at),
    marks(low, :in_lowest, links, size, at - 1)
  require every word in 0..words {
    gains[word] == (high[word] | (low[word] & (links.in_suit[at][word] & ~links.is_same[at][word])))
  }

  claim marks(gains, :wrapped_gain, links, size, at)
}

// One hand of a block, with its keys in order.
spec data Line { game: Game, links: Links, word: Word, bit: Int, keys: List<Int> }

spec fn Line.is_valid(self) -> Bool {
  0 <= @bit < 64
    and @keys.size == @game.hand_size
    and lists.is_ascending(@keys)
    and (every key in @keys { 0 <= key and key % 256 < @game.ranks.size })
    and @links.show(@game, @word, @bit, @keys)
}

spec fn Line.can_wrap(self) -> Bool { @is_valid() and @game.wrap != :no and @game.ranks.size > 1 }

spec fn Line.has_both_ends(self, suit: Int) -> Bool {
  @keys.has(256 * suit) and @keys.has(256 * suit + @game.ranks.size - 1)
}

proof fn suit_wraps(line: Line, at: Int) {
  require line.can_wrap(), 0 <= at < line.keys.size
  decreases line.keys.size - at
  claim wraps_later(line.links, line.word, line.bit, line.game.hand_size, at)
    == line.has_both_ends(line.keys[at] / 256)

  if at + 1 < line.keys.size { suit_wraps(line, at + 1) }
}

// A sorted hand has no key between two neighbors.
proof fn neighbors(keys: [Int], at: Int) {
  require lists.is_ascending(keys), 0 <= at < keys.size
  claim block.is_same_at(keys, at) or keys.has(keys[at] - 1) == block.is_next_at(keys, at)
  claim block.is_same_at(keys, at + 1) or keys.has(keys[at] + 1) == block.is_next_at(keys, at + 1)
}

proof fn highest_run(line: Line, at: Int) {
  require line.can_wrap(), 0 <= at < line.keys.size
  decreases line.keys.size - at

  spec key = line.keys[at]
  claim is_in_highest(line.links, line.word, line.bit, line.game.hand_size, at)
    == (line.has_both_ends(key / 256)
      and has_ranks(line.keys, key / 256, key % 256, line.game.ranks.size))

  neighbors(line.keys, at)
  if at + 1 < line.keys.size { highest_run(line, at + 1) }
}

proof fn lowest_run(line: Line, at: Int) {
  require line.can_wrap(), 0 <= at < line.keys.size

  spec key = line.keys[at]
  claim is_in_lowest(line.links, line.word, line.bit, line.game.hand_size, at)
    == (line.has_both_ends(key / 256) and has_ranks(line.keys, key / 256, 0, key % 256 + 1))

  suit_wraps(line, at)
  neighbors(line.keys, at)
  if at > 0 { lowest_run(line, at - 1) }
}

// The first search, for runs that don't go around. With the ace low, it counts as rank -1.
spec fn Track.is_straight(self, links: Links, size: HandSize, wrap: Wrap) -> Bool {
  @keeps == links.is_same
    and @gains == links.is_next
    and @lead == Int(wrap == :ace)
    and if wrap == :ace {
      every at in 0..size { marks(@seconds[at], :second, links, size, at) }
    } else {
      @seconds == links.is_next
    }
}

spec fn Line.ends_run(self, key: Int, size: Int) -> Bool {
  (suit, start) = (key / 256, key % 256 - size + 1)
  (start >= 0 or (start == -1 and @game.wrap == :ace and @has_both_ends(suit)))
    and has_ranks(@keys, suit, max(start, 0), start + size)
}

proof fn straight_run(line: Line, track: Track, size: Int, at: Int) {
  require line.is_valid(), track.is_straight(line.links, line.game.hand_size, line.game.wrap)
  require 2 <= size <= line.game.ranks.size, 0 <= at < line.keys.size
  decreases at
  claim track.reaches(line.word, line.bit, size, at) == line.ends_run(line.keys[at], size)

  neighbors(line.keys, at)
  if at > 0 { straight_run(line, track, size, at - 1) }
  if size > 2 {
    if at > 0 { straight_run(line, track, size - 1, at - 1) }
  } else {
    if line.game.wrap == :ace { suit_wraps(line, at) }
  }
}

proof fn run_starts_here(line: Line, suit: Int, start: Int, size: Int) {
  require 0 <= start < line.game.ranks.size, 0 <= suit, 1 <= size
  require rules.has_run_from(line.keys, line.game.ranks.size, line.game.wrap, suit, start, size)
  claim line.has_run(size)
}

spec fn Line.has_run(self, size: Int) -> Bool {
  rules.has_run(@keys, @game.ranks.size, @game.wrap, size)
}

// The second search, for runs that go around.
spec fn Track.is_wrapped(self, links: Links, size: HandSize) -> Bool {
  @keeps == links.in_suit
    and @seconds == @gains
    and @lead == 0
    and every at in 0..size { marks(@gains[at], :wrapped_gain, links, size, at) }
}

// The suit's lowest run has the ranks below this.
spec fn lowest_end(keys: [Int], suit: Int, ranks: Int) -> Int {
  opaque

  require 0 <= ranks
  claim 0 <= result <= ranks,
    has_ranks(keys, suit, 0, result),
    result == ranks or not keys.has(256 * suit + result)

  if has_ranks(keys, suit, 0, ranks) { ranks } else { lowest_end(keys, suit, ranks - 1) }
}

// Its highest run has the ranks from this one up.
spec fn highest_start(keys: [Int], suit: Int, ranks: Int) -> Int {
  opaque

  require 0 <= ranks
  claim 0 <= result <= ranks,
    has_ranks(keys, suit, result, ranks),
    result == 0 or not keys.has(256 * suit + result - 1)

  if ranks > 0 and keys.has(256 * suit + ranks - 1) {
    highest_start(keys, suit, ranks - 1)
  } else {
    ranks
  }
}

// How many ranks below this key are in one of those two runs.
spec fn Line.gained(self, key: Int) -> Int {
  opaque

  (low, high) = (
    lowest_end(@keys, key / 256, @game.ranks.size),
    highest_start(@keys, key / 256, @game.ranks.size),
  )
  if @has_both_ends(key / 256) {
    min(key % 256, low) + max(key % 256 - max(low, high), 0)
  } else {
    0
  }
}

proof fn gain_is_marked(line: Line, at: Int) {
  require line.can_wrap(), 0 <= at < line.keys.size

  spec gains = Fact.wrapped_gain.holds(line.links, line.word, line.bit, line.game.hand_size, at)
  claim if block.in_suit_at(line.keys, at) {
    line.gained(line.keys[at]) == line.gained(line.keys[at - 1]) + Int(gains)
  } else {
    line.gained(line.keys[at]) == 0 and not gains
  }

  if block.in_suit_at(line.keys, at) {
    highest_run(line, at)
    lowest_run(line, at - 1)
    neighbors(line.keys, at)
    neighbors(line.keys, at - 1)
    (suit, rank, previous, ranks) =
      (line.keys[at] / 256, line.keys[at] % 256, line.keys[at - 1] % 256, line.game.ranks.size)
    (low, high) = (lowest_end(line.keys, suit, ranks), highest_start(line.keys, suit, ranks))

    // A card gains a rank if it rises from one in the lowest run or the highest.
    prove gains
      == (line.has_both_ends(suit) and rank > previous and (previous < low or high <= previous))
  }
}

proof fn wrapped_run(line: Line, track: Track, size: Int, at: Int) {
  require line.can_wrap(),
    track.is_wrapped(line.links, line.game.hand_size),
    2 <= size,
    0 <= at < line.keys.size
  decreases at
  claim track.reaches(line.word, line.bit, size, at) == (line.gained(line.keys[at]) >= size - 1)
  claim 0 <= line.gained(line.keys[at]) <= at

  gain_is_marked(line, at)
  if at > 0 {
    wrapped_run(line, track, size, at - 1)
    wrapped_run(line, track, max(size - 1, 2), at - 1)
  }
}

proof fn found_runs_are_real(line: Line, size: Int, at: Int) {
  require line.is_valid(), 2 <= size <= line.game.ranks.size, 0 <= at < line.keys.size

  spec key = line.keys[at]
  claim if line.shows_run(key, size) { line.has_run(size) }

  (suit, ranks) = (key / 256, line.game.ranks.size)

  // A run starts at the top rank if the ace is low, and with the highest run if it goes around.
  if line.ends_run(key, size) {
    run_starts_here(
      line,
      suit,
      if key % 256 < size - 1 { ranks - 1 } else { key % 256 - size + 1 },
      size,
    )
  } else if line.shows_run(key, size) {
    is_whole = lowest_end(line.keys, suit, ranks) == ranks
    run_starts_here(
      line,
      suit,
      if is_whole { 0 } else { highest_start(line.keys, suit, ranks) },
      size,
    )
  }
}

spec fn Line.shows_run(self, key: Int, size: Int) -> Bool {
  opaque

  @ends_run(key, size) or (@game.wrap == :around and @gained(key) >= size - 1)
}

proof fn real_runs_are_found(line: Line, suit: Int, start: Int, size: Int) {
  require 0 <= start < line.game.ranks.size, 0 <= suit, 2 <= size
  require rules.has_run_from(line.keys, line.game.ranks.size, line.game.wrap, suit, start, size)
  claim any key in line.keys { line.shows_run(key, size) }

  ranks = line.game.ranks.size
  last = if start + size <= ranks {
    start + size - 1
  } else if line.game.wrap == :ace {
    size - 2
  } else {
    ranks - 1
  }

  key = 256 * suit + last
  prove key / 256 == suit, key % 256 == last, line.keys.has(key)
}

proof fn searches_find_runs(line: Line, straight: Track, wrapped: Track, size: Int) {
  require line.is_valid(), 1 <= size <= line.game.ranks.size
  require straight.is_straight(line.links, line.game.hand_size, line.game.wrap)

  spec goes_around = line.game.wrap == :around

  require not goes_around or wrapped.is_wrapped(line.links, line.game.hand_size)

  claim line.has_run(size)
    == (size == 1
      or straight.finds(line.word, line.bit, size, line.keys.size)
      or (goes_around and wrapped.finds(line.word, line.bit, size, line.keys.size)))

  if size == 1 { return }

  finds_any(straight, line.word, line.bit, size, line.keys.size)
  prove every at in 0..line.keys.size {
    line.shows_run(line.keys[at], size)
      == (straight.reaches(line.word, line.bit, size, at)
        or (goes_around and wrapped.reaches(line.word, line.bit, size, at)))
  } by {
    straight_run(line, straight, size, at)
    if goes_around { wrapped_run(line, wrapped, size, at) }
  }

  prove every at in 0..line.keys.size {
    if line.shows_run(line.keys[at], size) { line.has_run(size) }
  } by {
    found_runs_are_real(line, size, at)
  }

  prove every first in line.keys {
    if rules.has_run_from(
      line.keys,
      line.game.ranks.size,
      line.game.wrap,
      first / 256,
      first % 256,
      size,
    ) {
      any key in line.keys { line.shows_run(key, size) }
    }
  } by {
    real_runs_are_found(line, first / 256, first % 256, size)
  }
}

// The plane has just the hands that have a run of this size.
spec fn marks_true_runs(plane: Plane, game: Game, links: Links, size: Int) -> Bool {
  opaque

  every line: Line {
    if identical(line.game, game) and identical(line.links, links) and line.is_valid() {
      has_bit(plane[line.word], line.bit) == line.has_run(size)
    }
  }
}

proof fn runs_are_marked(
  game: Game,
  links: Links,
  size: Int,
  straight: Track,
  wrapped: Track,
  before: Plane,
  between: Plane,
  met: Plane,
) {
  require 1 <= size <= game.ranks.size, straight.is_straight(links, game.hand_size, game.wrap)
  require straight.marks_runs(between, before, false, size, game.hand_size)
  require if game.wrap == :around {
    wrapped.is_wrapped(links, game.hand_size)
      and wrapped.marks_runs(met, between, true, size, game.hand_size)
  } else {
    met == between
  }

  claim marks_true_runs(met, game, links, size)

  prove every line: Line {
    if identical(line.game, game) and identical(line.links, links) and line.is_valid() {
      has_bit(met[line.word], line.bit) == line.has_run(size)
    }
  } by {
    searches_find_runs(line, straight, wrapped, size)
  }
}
