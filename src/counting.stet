// Finds which hands of a block hold each combination, by sweeping along their sorted cards.
import ./block { Links, Plane, Planes, Sorted, words }
import ./game { Combination, Game, HandSize, Shape, Wrap, max_hand_size }

// Asks for at least `times` groups of this shape that have at least `size` cards each. A full house
// needs one set of three, and two sets of two, since the set of three is also one of those.
type Need { shape: Shape, size: HandSize, times: Size }

fn needs_of(combination: Combination) -> List<Need> {
  Set.of(combination.parts.map(part => {
    times = combination.parts.count(other => other.shape == part.shape and other.size >= part.size)
    Need { shape: part.shape, size: part.size, times }
  })).keys()
}

fn Need.can_be_met(self, game: Game) -> Bool {
  is_run = @shape is :run | :suited_run
  @size * @times <= game.hand_size and not (is_run and @size > game.ranks.size)
}

// Each sweep below goes along the hand, updates `reached` in place, and returns the hands that have
// a bit anywhere in it. It covers only the first `width` places, since what starts any later can't
// grow as large as is needed. On the first sweep, `reached` is taken to have every hand.

// Lengthens the groups by a card. `reached[at]` has the hands where one starts at card `at`.
inline fn sweep_groups(edit reached: Planes, links: Planes, size: Int, width: Int) -> Plane {
  require 2 <= size, size + width <= max_hand_size + 1

  var found = block.no_hands
  if size == 2 {
    for at in 0..width {
      var starts = block.no_hands
      for word in 0..words { starts[word] = ~links[at][word] & links[at + 1][word] }
      for word in 0..words { found[word] |= starts[word] }
      reached[at] = starts
    }
  } else {
    for at in 0..width {
      var starts = reached[at]
      for word in 0..words { starts[word] &= links[at + size - 1][word] }
      for word in 0..words { found[word] |= starts[word] }
      reached[at] = starts
    }
  }

  found
}

// Counts one more group. `reached[at]` has the hands whose latest starts by card `first + at`.
inline fn sweep_times(edit reached: Planes, starts: Planes, first: Int, width: Int) -> Plane {
  require 0 <= first, first + width <= max_hand_size

  var found = block.no_hands
  if first == 0 {
    for at in 0..width {
      for word in 0..words { found[word] |= starts[at][word] }
      reached[at] = found
    }
  } else {
    for at in 0..width {
      for word in 0..words { found[word] |= reached[at][word] & starts[first + at][word] }
      reached[at] = found
    }
  }

  found
}

// Lengthens the runs by a rank. `reached[at]` has the hands where one has got to card `first + at`.
// A card in `gains` adds to the run before it, and one in `keeps` carries it on as it is.
inline fn sweep_runs(
  edit reached: Planes,
  keeps: Planes,
  gains: Planes,
  is_first: Bool,
  first: Int,
  width: Int,
) -> Plane {
  require 0 <= first, first + width <= max_hand_size

  var found = block.no_hands, running = block.no_hands
  if is_first {
    for at in 0..width {
      for word in 0..words {
        running[word] = (running[word] & keeps[first + at][word]) | gains[first + at][word]
        found[word] |= running[word]
      }

      reached[at] = running
    }
  } else {
    for at in 0..width {
      for word in 0..words {
        gained = reached[at][word] & gains[first + at][word]
        running[word] = (running[word] & keeps[first + at][word]) | gained
        found[word] |= running[word]
      }

      reached[at] = running
    }
  }

  found
}

// The memory that counting works in, which is reused from one block to the next.
pub type Workspace {
  reached: Planes = block.empty_planes(),
  spare: Planes = block.empty_planes(),
  met: List<Plane>,  // the hands that meet each need
}

// `links` has the hands where a card is in the same group as the one before it.
inline fn find_groups(
  links: Planes,
  hand_size: HandSize,
  needs: [Need],
  edit starts: Planes,
  edit counted: Planes,
  edit met: [Plane],
) {
  var size = 1
  var times = 0
  for at, need in needs {
    if need.size == 1 and times == 0 {
      for card in 0..hand_size {
        for word in 0..words { starts[card][word] = ~links[card][word] }
      }
    }

    var found = block.all_hands
    while size < need.size {
      (size, times) = (size + 1, 0)
      found = sweep_groups(edit starts, links, size, hand_size - need.size + 1)
    }

    while need.times > 1 and times < need.times {
      found = sweep_times(edit counted, starts, times * size, hand_size - need.times * size + 1)
      times += 1
    }

    met[at] = found
  }
}

inline fn find_plain_runs(
  links: Links,
  hand_size: HandSize,
  needs: [Need],
  edit reached: Planes,
  edit met: [Plane],
) {
  var size = 1
  for at, need in needs {
    var found = block.all_hands
    width = hand_size - need.size + 1
    while size < need.size {
      found = sweep_runs(edit reached, links.is_same, links.is_next, size == 1, size, width)
      size += 1
    }

    met[at] = found
  }
}

// A suit that can wrap has its ace before its first card, so a run of two may get to card 0.
inline fn find_ace_runs(
  links: Links,
  hand_size: HandSize,
  needs: [Need],
  edit reached: Planes,
  edit seconds: Planes,
  edit met: [Plane],
) {
  var wraps = block.no_hands
  for at in reverse 0..hand_size {
    var gains = block.no_hands
    for word in 0..words {
      wraps[word] |= links.can_wrap[at][word]
      gains[word] = links.is_next[at][word] | (wraps[word] & ~links.in_suit[at][word])
      wraps[word] &= links.in_suit[at][word]
    }

    seconds[at] = gains
  }

  var size = 1
  for at, need in needs {
    var found = block.all_hands
    width = hand_size - need.size + 2
    while size < need.size {
      found = if size == 1 {
        sweep_runs(edit reached, links.is_same, seconds, true, 0, width)
      } else {
        sweep_runs(edit reached, links.is_same, links.is_next, false, size - 1, width)
      }

      size += 1
    }

    met[at] = found
  }
}

// Adds the runs that go through the top rank. Such a run is a suit's lowest run joined to its
// highest, so it gains a rank at each step in those two, and at the gap that ends the lowest.
inline fn add_wrapped_runs(
  links: Links,
  hand_size: HandSize,
  needs: [Need],
  edit reached: Planes,
  edit gains: Planes,
  edit met: [Plane],
) {
  // Going down, this finds the steps of the highest run, and the first card of a suit that wraps.
  var wraps = block.no_hands, in_highest = block.no_hands
  for at in reverse 0..hand_size {
    var steps = block.no_hands, opens = block.no_hands
    for word in 0..words {
      wraps[word] |= links.can_wrap[at][word]
      in_highest[word] |= links.can_wrap[at][word]
      steps[word] = in_highest[word] & links.is_next[at][word]
      opens[word] = wraps[word] & ~links.in_suit[at][word]
      wraps[word] &= links.in_suit[at][word]
      in_highest[word] = steps[word] | (in_highest[word] & links.is_same[at][word])
    }

    gains[at] = steps
    reached[at] = opens
  }

  var in_lowest = copy reached[0]
  for at in 1..hand_size {
    var steps = gains[at]
    for word in 0..words {
      steps[word] |= in_lowest[word] & links.in_suit[at][word] & ~links.is_same[at][word]
      in_lowest[word] &= links.is_same[at][word] | links.is_next[at][word]
      in_lowest[word] |= reached[at][word]
    }

    gains[at] = steps
  }

  var size = 1
  for at, need in needs {
    var found = block.no_hands
    width = hand_size - need.size + 1
    while size < need.size {
      found = sweep_runs(edit reached, links.in_suit, gains, size == 1, size, width)
      size += 1
    }

    for word in 0..words { found[word] |= met[at][word] }
    met[at] = found
  }
}

// The needs of one shape, smallest first. The first of them has this place among all the needs.
type Search { shape: Shape, needs: List<Need>, first: Size }

// A game's combinations, prepared for counting. A need that several of them share is tested once.
pub type Counter {
  hand_size: HandSize,
  wrap: Wrap,
  searches: List<Search>,
  need_count: Size,
  needs_by_combination: List<List<Int>?>,  // It's none if no hand is large enough.
}

pub fn Counter.new(game: Game) -> Counter {
  wanted = game.combinations.map(combination => {
    needs = needs_of(combination)
    if needs.all(need => need.can_be_met(game)) { some(needs) } else { none }
  })

  distinct = Set.of(wanted.flat_map(needs => needs else [])).keys()
  all = distinct.sorted_by(need => (Int(need.shape), need.size, need.times))
  place = Map.of(List.filled_by(all.size, at => at), at => (all[at], at))
  Counter {
    hand_size: game.hand_size,
    wrap: game.wrap,
    searches: all.chunks_by(need => need.shape).map(needs => {
      Search { shape: needs[0].shape, needs: copy needs, first: place[needs[0]] }
    }),
    need_count: all.size,
    needs_by_combination: wanted.map(needs => needs.map(list => list.map(need => place[need]))),
  }
}

pub fn Workspace.new(counter: Counter) -> Workspace {
  Workspace { met: List.filled(counter.need_count, block.no_hands) }
}

pub simd fn Counter.inspect(self, sorted: Sorted, edit work: Workspace) {
  for search in @searches {
    edit met = work.met[search.first..search.first + search.needs.size]
    links = if search.shape is :set | :run { sorted.ranks } else { sorted.cards }
    if search.shape is :set | :flush | :suited_set {
      together = if search.shape == :flush { links.in_suit } else { links.is_same }
      find_groups(together, @hand_size, search.needs, edit work.reached, edit work.spare, edit met)
    } else if @wrap == :ace {
      find_ace_runs(links, @hand_size, search.needs, edit work.reached, edit work.spare, edit met)
    } else {
      find_plain_runs(links, @hand_size, search.needs, edit work.reached, edit met)
      if @wrap == :around {
        add_wrapped_runs(
          links,
          @hand_size,
          search.needs,
          edit work.reached,
          edit work.spare,
          edit met,
        )
      }
    }
  }
}

// Returns those of these hands that hold a combination, in the block that was last inspected.
pub inline fn Counter.holders(self, work: Workspace, combination: Int, among: Plane) -> Plane {
  var holders = block.no_hands
  if @needs_by_combination[combination] is some(needs) {
    holders = among
    for need in needs {
      for word in 0..words { holders[word] &= work.met[need][word] }
    }
  }

  holders
}
