// Finds which hands of a block hold each combination, by sweeping along their sorted cards.
import ./block { Links, Plane, Planes, Sorted, words }
import ./game { Combination, Game, HandSize, Shape, Wrap, max_hand_size }

// Asks for at least `times` groups of this shape that have at least `size` cards each. A full house
// needs one set of three, and two sets of two, since the set of three is also one of those.
type Need { shape: Shape, size: HandSize, times: Size }

fn needs_of(combination: Combination) -> List<Need> {
  Set.of(combination.parts.map(part => {
    times = combination.parts.count(other => other.shape == part.shape and other.size >= part.size)
    Need { shape: part.shape, size: part.size, times }
  })).keys()
}

fn Need.can_be_met(self, game: Game) -> Bool {
  is_run = @shape is :run | :suited_run
  @size * @times <= game.hand_size and not (is_run and @size > game.ranks.size)
}

// Unlike an assignment, this lets `plane` stay in registers.
inline fn store(edit place: Plane, plane: Plane) {
  for word in 0..words { place[word] = plane[word] }
}

// Each sweep below goes along the hand, updates `reached` in place, and sets `met` to the hands
// that get there anywhere in it. It covers only the first `width` places, since what starts any
// later can't grow as large as is needed. The first sweep of a kind doesn't read `reached`.

// Lengthens the groups from `size` cards by `more`. `reached[at]` has the hands where one starts at
// card `at`.
inline fn sweep_groups<more>(
  edit reached: Planes,
  links: Planes,
  is_first: Bool,
  size: Int,
  width: Int,
  edit met: Plane,
) {
  require 1 <= size, size + more + width <= max_hand_size + 1

  var found = [u64(0); words]
  for at in 0..width {
    var starts = [u64(0); words]
    if is_first {
      for word in 0..words { starts[word] = ~links[at][word] }
    } else {
      for word in 0..words { starts[word] = reached[at][word] }
    }

    for card in 0..more {
      for word in 0..words { starts[word] &= links[at + size + card][word] }
    }

    for word in 0..words { found[word] |= starts[word] }
    store(edit reached[at], starts)
  }

  store(edit met, found)
}

// Counts one more group. `reached[at]` has the hands whose latest starts by card `first + at`.
inline fn sweep_times(
  edit reached: Planes,
  starts: Planes,
  is_first: Bool,
  first: Int,
  width: Int,
  edit met: Plane,
) {
  require 0 <= first, first + width <= max_hand_size

  var found = [u64(0); words]
  for at in 0..width {
    if is_first {
      for word in 0..words { found[word] |= starts[at][word] }
    } else {
      for word in 0..words { found[word] |= reached[at][word] & starts[first + at][word] }
    }

    store(edit reached[at], found)
  }

  store(edit met, found)
}

// Lengthens the runs by a rank. `reached[at]` has the hands where one has got to card `first + at`.
// A card in `gains` adds to the run before it, and one in `keeps` carries it on as it is.
inline fn sweep_runs(
  edit reached: Planes,
  keeps: Planes,
  gains: Planes,
  is_first: Bool,
  first: Int,
  width: Int,
  edit met: Plane,
) {
  require 0 <= first, first + width <= max_hand_size

  var found = [u64(0); words], running = [u64(0); words]
  for at in 0..width {
    var gained = [u64(0); words]
    if is_first {
      for word in 0..words { gained[word] = gains[first + at][word] }
    } else {
      for word in 0..words { gained[word] = reached[at][word] & gains[first + at][word] }
    }

    for word in 0..words {
      running[word] = (running[word] & keeps[first + at][word]) | gained[word]
      found[word] |= running[word]
    }

    store(edit reached[at], running)
  }

  store(edit met, found)
}

// The memory that counting works in, which is reused from one block to the next.
pub type Workspace {
  reached: Planes = block.empty_planes(),
  spare: Planes = block.empty_planes(),
  met: List<Plane>,  // the hands that meet each need
}

// `links` has the hands where a card is in the same group as the one before it.
inline fn find_groups(
  links: Planes,
  hand_size: HandSize,
  needs: [Need],
  edit starts: Planes,
  edit counted: Planes,
  edit met: [Plane],
) {
  var size = 1, times = 0
  for at, need in needs {
    edit found = met[at]
    if need.size == 1 {
      sweep_groups<0>(edit starts, links, true, 1, hand_size, edit found)
    }

    width = hand_size - need.size + 1
    while size < need.size {
      more = min(need.size - size, 2)
      match (size == 1, more == 1) {
        (true, true) => sweep_groups<1>(edit starts, links, true, 1, width, edit found)
        (true, false) => sweep_groups<2>(edit starts, links, true, 1, width, edit found)
        (false, true) => sweep_groups<1>(edit starts, links, false, size, width, edit found)
        (false, false) => sweep_groups<2>(edit starts, links, false, size, width, edit found)
      }

      (size, times) = (size + more, 0)
    }

    if need.times == 1 { continue }
    room = hand_size - need.times * size + 1
    if times == 0 { sweep_times(edit counted, starts, true, 0, room, edit found) }
    for earlier in max(times, 1)..need.times {
      sweep_times(edit counted, starts, false, earlier * size, room, edit found)
    }

    times = need.times
  }
}

// Finds the runs for each need in turn. `seconds` has the cards that make a run of two, and `lead`
// is 1 if that can be a suit's first card. With `adds`, what's already in `met` is kept.
inline fn find_runs(
  keeps: Planes,
  seconds: Planes,
  gains: Planes,
  lead: Int,
  hand_size: HandSize,
  needs: [Need],
  edit reached: Planes,
  edit met: [Plane],
  adds: Bool,
) {
  var size = 1
  for at, need in needs {
    edit found = met[at]
    var earlier = [u64(0); words]
    if adds { store(edit earlier, found) }

    width = hand_size - need.size + 1 + lead
    if need.size == 1 {
      found = block.all_hands
    } else if size == 1 {
      sweep_runs(edit reached, keeps, seconds, true, 1 - lead, width, edit found)
    }

    for length in max(size, 2)..need.size {
      sweep_runs(edit reached, keeps, gains, false, length - lead, width, edit found)
    }

    size = need.size
    if adds {
      for word in 0..words { found[word] |= earlier[word] }
    }
  }
}

// With the ace low, a suit that has both ends starts with a run of two.
inline fn find_seconds(links: Links, hand_size: HandSize, edit seconds: Planes) {
  var wraps = [u64(0); words]
  for at in reverse 0..hand_size {
    var gains = [u64(0); words]
    for word in 0..words {
      wraps[word] |= links.can_wrap[at][word]
      gains[word] = links.is_next[at][word] | (wraps[word] & ~links.in_suit[at][word])
      wraps[word] &= links.in_suit[at][word]
    }

    store(edit seconds[at], gains)
  }
}

// A run through the top rank is a suit's lowest run joined to its highest. So it gains a rank at
// each step in those two, and at the gap that ends the lowest. `opens` is scratch space.
inline fn find_wrapped_gains(
  links: Links,
  hand_size: HandSize,
  edit gains: Planes,
  edit opens: Planes,
) {
  // Going down, this finds the steps of the highest run, and the first card of a suit that wraps.
  var wraps = [u64(0); words], in_highest = [u64(0); words]
  for at in reverse 0..hand_size {
    var steps = [u64(0); words], firsts = [u64(0); words]
    for word in 0..words {
      wraps[word] |= links.can_wrap[at][word]
      in_highest[word] |= links.can_wrap[at][word]
      steps[word] = in_highest[word] & links.is_next[at][word]
      firsts[word] = wraps[word] & ~links.in_suit[at][word]
      wraps[word] &= links.in_suit[at][word]
      in_highest[word] = steps[word] | (in_highest[word] & links.is_same[at][word])
    }

    store(edit gains[at], steps)
    store(edit opens[at], firsts)
  }

  var in_lowest = copy opens[0]
  for at in 1..hand_size {
    var steps = [u64(0); words]
    for word in 0..words {
      rises = links.in_suit[at][word] & ~links.is_same[at][word]
      steps[word] = gains[at][word] | (in_lowest[word] & rises)
      in_lowest[word] &= links.is_same[at][word] | links.is_next[at][word]
      in_lowest[word] |= opens[at][word]
    }

    store(edit gains[at], steps)
  }
}

// The needs of one shape, smallest first. The first of them has this place among all the needs.
type Search { shape: Shape, needs: List<Need>, first: Size }

// A game's combinations, prepared for counting. A need that several of them share is tested once.
pub type Counter {
  hand_size: HandSize,
  wrap: Wrap,
  searches: List<Search>,
  need_count: Size,
  needs_by_combination: List<List<Int>>,  // It's empty if no hand could hold the combination.
}

pub fn Counter.new(game: Game) -> Counter {
  wanted = game.combinations.map(combination => {
    needs = needs_of(combination)
    if needs.all(need => need.can_be_met(game)) { needs } else { [] }
  })

  distinct = Set.of(wanted.flat_map(needs => needs)).keys()
  all = distinct.sorted_by(need => (Int(need.shape), need.size, need.times))
  place = Map.of(List.filled_by(all.size, at => at), at => (all[at], at))
  Counter {
    hand_size: game.hand_size,
    wrap: game.wrap,
    searches: all.chunks_by(need => need.shape).map(needs => {
      Search { shape: needs[0].shape, needs: copy needs, first: place[needs[0]] }
    }),
    need_count: all.size,
    needs_by_combination: wanted.map(needs => needs.map(need => place[need])),
  }
}

pub fn Workspace.new(counter: Counter) -> Workspace {
  Workspace { met: List.filled(counter.need_count, block.no_hands) }
}

inline fn Counter.find_runs_in(
  self,
  links: Links,
  needs: [Need],
  edit reached: Planes,
  edit spare: Planes,
  edit met: [Plane],
) {
  same = links.is_same
  next = links.is_next
  if @wrap == :ace {
    find_seconds(links, @hand_size, edit spare)
    find_runs(same, spare, next, 1, @hand_size, needs, edit reached, edit met, adds: false)
  } else {
    find_runs(same, next, next, 0, @hand_size, needs, edit reached, edit met, adds: false)
  }

  if @wrap == :around {
    find_wrapped_gains(links, @hand_size, edit spare, edit reached)
    find_runs(links.in_suit, spare, spare, 0, @hand_size, needs, edit reached, edit met, adds: true)
  }
}

pub simd fn Counter.inspect(self, sorted: Sorted, edit work: Workspace) {
  for search in @searches {
    edit met = work.met[search.first..search.first + search.needs.size]
    links = if search.shape is :set | :run { sorted.ranks } else { sorted.cards }
    if search.shape is :run | :suited_run {
      @find_runs_in(links, search.needs, edit work.reached, edit work.spare, edit met)
    } else {
      together = if search.shape == :flush { links.in_suit } else { links.is_same }
      find_groups(together, @hand_size, search.needs, edit work.reached, edit work.spare, edit met)
    }
  }
}

pub fn Counter.is_possible(self, combination: Int) -> Bool {
  not @needs_by_combination[combination].is_empty()
}

// Returns those of these hands that hold a combination, in the block that was last inspected.
pub inline fn Counter.holders(self, work: Workspace, combination: Int, among: Plane) -> Plane {
  require @is_possible(combination)

  var holders = among
  for need in @needs_by_combination[combination] {
    for word in 0..words { holders[word] &= work.met[need][word] }
  }

  holders
}
