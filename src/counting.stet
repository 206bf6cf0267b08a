// Finds which hands of a block hold each combination, by sweeping along their sorted cards. It's
// for games with no wild cards, and src/shortfalls.stet is for the others.
part proofs/groups, proofs/needs, proofs/runs

import ./block { Links, Plane, Planes, Sorted, Word, words }
import ./game { Card, Combination, Game, HandSize, Part, Shape, Wrap, aspect_of, max_hand_size }
import ./lists { ascending }
import ./rules { Hand, has_ranks, keys_for }

// Asks for at least `times` groups of this shape that have at least `size` cards each. A full house
// needs one set of three, and two sets of two, since the set of three is also one of those.
type Need { shape: Shape, size: HandSize, times: Size }

spec fn Need.is_in_reach(self, game: Game) -> Bool {
  @size * @times <= game.hand_size
    and (@shape is :set | :flush | :suited_set or (@size <= game.ranks.size and @times <= 1))
}

spec fn Need.fits(self, game: Game) -> Bool {
  game.lacks_wild_cards() and 1 <= @times and @is_in_reach(game) and is_sorted_for(game, @shape)
}

fn Need.of(part: Part, parts: [Part]) -> Need {
  claim result.shape == part.shape,
    result.size == part.size,
    result.times == rules.rivals(parts, part)

  times = parts.count(other => other.shape == part.shape and other.size >= part.size)
  Need { shape: part.shape, size: part.size, times }
}

fn Need.can_be_met(self, game: Game) -> Bool {
  claim result == @is_in_reach(game)

  @size * @times <= game.hand_size
    and not (@shape.is_run() and (@size > game.ranks.size or @times > 1))
}

// Returns no needs if no hand could hold the combination.
fn needs_of(game: Game, combination: Combination) -> List<Need> {
  proved require game.lacks_wild_cards(), game.combinations.has(combination)
  claim every need in result { need.fits(game) }
  claim decides(result, game, combination)

  needs = combination.parts.map(part => Need.of(part, combination.parts))
  kept = if needs.all(need => need.can_be_met(game)) { Set.of(needs).keys() } else { [] }
  proof needs_decide(game, combination, needs, kept)
  kept
}

spec fn are_in_order(needs: [Need]) -> Bool {
  every at in 1..needs.size {
    needs[at - 1].size < needs[at].size
      or (needs[at - 1].size == needs[at].size and needs[at - 1].times < needs[at].times)
  }
}

// Unlike an assignment, this lets `plane` stay in registers.
inline fn store(edit place: Plane, plane: Plane) {
  claim place == plane

  for word in 0..words { place[word] = plane[word] }
}

// Each sweep below goes along the hand, updates `reached` in place, and sets `met` to the hands
// that get there anywhere in it. It covers only the first `width` places, since what starts any
// later can't grow as large as is needed. The first sweep of a kind doesn't read `reached`.

// Lengthens the groups from `size` cards by `more`. `reached[at]` has the hands where one starts at
// card `at`.
inline fn sweep_groups<more>(
  edit reached: Planes,
  links: Planes,
  is_first: Bool,
  size: Int,
  width: Int,
  edit met: Plane,
) {
  require 1 <= size, size + more + width <= max_hand_size + 1
  proved require 0 <= width,
    if is_first {
      size == 1
    } else {
      every at in 0..width { marks_starts(reached[at], links, size, at) }
    }

  claim every at in 0..width { marks_starts(reached[at], links, size + more, at) }
  claim marks_started(met, links, size + more, width, 1)

  var found = [u64(0); words]
  for at in 0..width {
    invariant every left in at..width { reached[left] == (old reached)[left] }
    invariant marks_started(found, links, size + more, at, 1)

    var starts = [u64(0); words]
    if is_first {
      for word in 0..words { starts[word] = ~links[at][word] }
    } else {
      for word in 0..words { starts[word] = reached[at][word] }
    }

    for card in 0..more {
      invariant marks_starts(starts, links, size + card, at)

      for word in 0..words { starts[word] &= links[at + size + card][word] }
    }

    for word in 0..words { found[word] |= starts[word] }
    store(edit reached[at], starts)
  }

  store(edit met, found)
}

// Counts one more group. `reached[at]` has the hands whose latest starts by card `first + at`.
inline fn sweep_times(
  edit reached: Planes,
  starts: Planes,
  is_first: Bool,
  first: Int,
  width: Int,
  edit met: Plane,
  groups: ProofOnly<Groups>,
) {
  require 0 <= first, first + width <= max_hand_size
  spec links = groups.links
  spec size = groups.size
  spec times = groups.times
  proved require 0 <= width, 1 <= size, 0 <= times, is_first == (times == 0), first == times * size
  proved require every at in 0..first + width { marks_starts(starts[at], links, size, at) }
  proved require is_first or groups.are_counted(reached, first - size, width)
  claim Groups { links, size, times: times + 1 }.are_counted(reached, first, width)
  claim marks_started(met, links, size, first + width, times + 1)

  prove every word in 0..words {
    every bit in 0..64 { started(links, word, bit, size, first) <= times }
  } by {
    groups_take_room(links, word, bit, size, first, times)
  }

  var found = [u64(0); words]
  for at in 0..width {
    // `found` has the hands where one more group has started before this card.
    invariant marks_started(found, links, size, first + at, times + 1)

    spec before = found
    if is_first {
      for word in 0..words { found[word] |= starts[at][word] }
    } else {
      for word in 0..words { found[word] |= reached[at][word] & starts[first + at][word] }
    }

    proof one_more_start(groups, first + at, before, reached[at], starts[first + at], found)
    store(edit reached[at], found)
  }

  store(edit met, found)
}

// Lengthens the runs by a rank. `reached[at]` has the hands where one has got to card `first + at`.
// A card in `gains` adds to the run before it, and one in `keeps` carries it on as it is.
inline fn sweep_runs(
  edit reached: Planes,
  keeps: Planes,
  gains: Planes,
  is_first: Bool,
  first: Int,
  width: Int,
  edit met: Plane,
  track: ProofOnly<Track>,
) {
  require 0 <= first, first + width <= max_hand_size
  spec size = first + 1 + track.lead
  proved require 0 <= width, 2 <= size, is_first == (size == 2), identical(keeps, track.keeps)
  proved require identical(gains, if is_first { track.seconds } else { track.gains })
  proved require is_first
    or every at in 0..width { track.marks_reached(reached[at], size - 1, first + at - 1) }
  claim every at in 0..width { track.marks_reached(reached[at], size, first + at) }
  claim track.marks_found(met, size, first + width)

  prove every word in 0..words {
    every bit in 0..64 { not track.finds(word, bit, size, first) }
  } by {
    finds_any(track, word, bit, size, first)
  }

  var found = [u64(0); words], running = [u64(0); words]
  for at in 0..width {
    invariant track.marks_reached(running, size, first + at - 1),
      track.marks_found(found, size, first + at)
    invariant every left in at..width { reached[left] == (old reached)[left] }

    spec before = found
    var gained = [u64(0); words]
    if is_first {
      for word in 0..words { gained[word] = gains[first + at][word] }
    } else {
      for word in 0..words { gained[word] = reached[at][word] & gains[first + at][word] }
    }

    for word in 0..words {
      running[word] = (running[word] & keeps[first + at][word]) | gained[word]
      found[word] |= running[word]
    }

    prove track.marks_reached(running, size, first + at)
    proof one_more_card(track, size, first + at, before, running, found)
    store(edit reached[at], running)
  }

  store(edit met, found)
}

// The memory that counting works in, which is reused from one block to the next.
pub type Workspace {
  reached: Planes = block.empty_planes(),
  spare: Planes = block.empty_planes(),
  met: List<Plane>,  // the hands that meet each need
}

// Counts on from `times` groups, to as many as are needed.
inline fn count_groups(
  links: ProofOnly<Planes>,
  hand_size: HandSize,
  need: Need,
  times: Int,
  starts: Planes,
  edit counted: Planes,
  edit found: Plane,
) {
  proved require 0 <= times < need.times, need.size * need.times <= hand_size
  proved require every at in 0..hand_size - need.size + 1 {
    marks_starts(starts[at], links, need.size, at)
  }

  proved require times == 0
    or Groups { links, size: need.size, times }.are_counted(
      counted,
      times * need.size - need.size,
      hand_size - times * need.size + 1,
    )
  spec cards = need.times * need.size
  claim Groups { links, size: need.size, times: need.times }.are_counted(
    counted,
    cards - need.size,
    hand_size - cards + 1,
  )
  claim marks_started(found, links, need.size, hand_size - need.size + 1, need.times)

  size = need.size
  room = hand_size - need.times * size + 1
  if times == 0 {
    sweep_times(
      edit counted,
      starts,
      true,
      0,
      room,
      edit found,
      proof_only(Groups { links, size, times }),
    )
  }

  for earlier in max(times, 1)..need.times {
    spec groups = Groups { links, size, times: earlier }

    invariant groups.are_counted(counted, earlier * size - size, room)
    invariant earlier == times
      or marks_started(found, links, size, earlier * size - size + room, earlier)

    sweep_times(edit counted, starts, false, earlier * size, room, edit found, proof_only(groups))
  }
}

// `links` has the hands where a card is in the same group as the one before it.
inline fn find_groups(
  links: Planes,
  hand_size: HandSize,
  needs: [Need],
  edit starts: Planes,
  edit counted: Planes,
  edit met: [Plane],
) {
  proved require met.size == needs.size, are_in_order(needs)
  proved require every need in needs { 1 <= need.times and need.size * need.times <= hand_size }
  claim every at, need in needs {
    marks_started(met[at], links, need.size, hand_size - need.size + 1, need.times)
  }

  var size = 1, times = 0
  for at, need in needs {
    invariant every done in 0..at {
      marks_started(
        met[done],
        links,
        needs[done].size,
        hand_size - needs[done].size + 1,
        needs[done].times,
      )
    }

    invariant if at == 0 {
      size == 1 and times == 0
    } else {
      size == needs[at - 1].size and 0 <= times <= needs[at - 1].times
    }

    invariant at == 0
      or every card in 0..hand_size - size + 1 { marks_starts(starts[card], links, size, card) }
    invariant times == 0
      or Groups { links, size, times }.are_counted(
        counted,
        times * size - size,
        hand_size - times * size + 1,
      )

    spec (last_size, last_times) = (size, times)
    edit found = met[at]
    if need.size == 1 {
      sweep_groups<0>(edit starts, links, true, 1, hand_size, edit found)
    }

    width = hand_size - need.size + 1
    while size < need.size {
      invariant (size == last_size and need.size > 1) or marks_started(found, links, size, width, 1)
      invariant last_size <= size <= need.size,
        times == (if size == last_size { last_times } else { 0 })
      invariant (size == 1 and need.size > 1)
        or every card in 0..width { marks_starts(starts[card], links, size, card) }

      more = min(need.size - size, 2)
      match (size == 1, more == 1) {
        (true, true) => sweep_groups<1>(edit starts, links, true, 1, width, edit found)
        (true, false) => sweep_groups<2>(edit starts, links, true, 1, width, edit found)
        (false, true) => sweep_groups<1>(edit starts, links, false, size, width, edit found)
        (false, false) => sweep_groups<2>(edit starts, links, false, size, width, edit found)
      }

      (size, times) = (size + more, 0)
    }

    if need.times == 1 { continue }
    count_groups(proof_only(links), hand_size, need, times, starts, edit counted, edit found)
    times = need.times
  }
}

// Finds the runs for each need in turn. `seconds` has the cards that make a run of two, and `lead`
// is 1 if that can be a suit's first card. With `adds`, what's already in `met` is kept.
inline fn find_runs(
  keeps: Planes,
  seconds: Planes,
  gains: Planes,
  lead: Int,
  hand_size: HandSize,
  needs: [Need],
  edit reached: Planes,
  edit met: [Plane],
  adds: Bool,
) {
  spec track = Track { keeps, seconds, gains, lead }
  proved require 0 <= lead <= 1, met.size == needs.size, are_in_order(needs)
  proved require every need in needs { need.times == 1 and need.size <= hand_size }
  claim every at, need in needs {
    track.marks_runs(met[at], (old met)[at], adds, need.size, hand_size)
  }

  var size = 1
  for at, need in needs {
    invariant size == (if at == 0 { 1 } else { needs[at - 1].size })
    invariant size == 1 or every card in 0..hand_size - size + 1 + lead {
      track.marks_reached(reached[card], size, size - 1 - lead + card)
    }

    invariant every done in 0..at {
      track.marks_runs(met[done], (old met)[done], adds, needs[done].size, hand_size)
    }

    invariant every left in at..needs.size { identical(met[left], (old met)[left]) }

    edit found = met[at]
    var earlier = [u64(0); words]
    if adds { store(edit earlier, found) }

    width = hand_size - need.size + 1 + lead
    if need.size == 1 {
      found = block.all_hands
    } else if size == 1 {
      sweep_runs(edit reached, keeps, seconds, true, 1 - lead, width, edit found, proof_only(track))
    }

    for length in max(size, 2)..need.size {
      invariant need.size == 1 or every card in 0..width {
        track.marks_reached(reached[card], length, length - 1 - lead + card)
      }

      invariant need.size == 1
        or length == size
        or track.marks_found(found, length, length - 1 - lead + width)
      invariant need.size > 1 or found == block.all_hands

      sweep_runs(
        edit reached,
        keeps,
        gains,
        false,
        length - lead,
        width,
        edit found,
        proof_only(track),
      )
    }

    spec swept = found
    size = need.size
    if adds {
      for word in 0..words { found[word] |= earlier[word] }
    }

    proof runs_are_added(track, size, hand_size, swept, (old met)[at], adds, found)
  }
}

// With the ace low, a suit that has both ends starts with a run of two.
inline fn find_seconds(links: Links, hand_size: HandSize, edit seconds: Planes) {
  claim every at in 0..hand_size { marks(seconds[at], :second, links, hand_size, at) }

  var wraps = [u64(0); words]
  for at in reverse 0..hand_size {
    invariant marks(wraps, :wraps_on, links, hand_size, at)

    var gains = [u64(0); words]
    for word in 0..words {
      wraps[word] |= links.can_wrap[at][word]
      gains[word] = links.is_next[at][word] | (wraps[word] & ~links.in_suit[at][word])
      wraps[word] &= links.in_suit[at][word]
    }

    prove marks(gains, :second, links, hand_size, at)
    store(edit seconds[at], gains)
  }
}

// A run through the top rank is a suit's lowest run joined to its highest. So it gains a rank at
// each step in those two, and at the gap that ends the lowest. `opens` is scratch space.
inline fn find_wrapped_gains(
  links: Links,
  hand_size: HandSize,
  edit gains: Planes,
  edit opens: Planes,
) {
  claim every at in 0..hand_size { marks(gains[at], :wrapped_gain, links, hand_size, at) }

  // Going down, this finds the steps of the highest run, and the first card of a suit that wraps.
  var wraps = [u64(0); words], in_highest = [u64(0); words]
  for at in reverse 0..hand_size {
    invariant marks(wraps, :wraps_on, links, hand_size, at)
    invariant marks(in_highest, :highest_on, links, hand_size, at)
    invariant every done in at..hand_size { marks(gains[done], :high_step, links, hand_size, done) }
    invariant every done in at..hand_size { marks(opens[done], :opens, links, hand_size, done) }

    var steps = [u64(0); words], firsts = [u64(0); words]
    for word in 0..words {
      wraps[word] |= links.can_wrap[at][word]
      in_highest[word] |= links.can_wrap[at][word]
      steps[word] = in_highest[word] & links.is_next[at][word]
      firsts[word] = wraps[word] & ~links.in_suit[at][word]
      wraps[word] &= links.in_suit[at][word]
      in_highest[word] = steps[word] | (in_highest[word] & links.is_same[at][word])
    }

    prove marks(steps, :high_step, links, hand_size, at),
      marks(firsts, :opens, links, hand_size, at)
    store(edit gains[at], steps)
    store(edit opens[at], firsts)
  }

  var in_lowest = copy opens[0]
  for at in 1..hand_size {
    invariant marks(in_lowest, :in_lowest, links, hand_size, at - 1)

    spec before = in_lowest
    var steps = [u64(0); words]
    for word in 0..words {
      rises = links.in_suit[at][word] & ~links.is_same[at][word]
      steps[word] = gains[at][word] | (in_lowest[word] & rises)
      in_lowest[word] &= links.is_same[at][word] | links.is_next[at][word]
      in_lowest[word] |= opens[at][word]
    }

    proof gains_are_marked(links, hand_size, at, gains[at], before, steps)
    store(edit gains[at], steps)
  }
}

// The needs of one shape, smallest first. The first of them has this place among all the needs.
type Search { shape: Shape, needs: List<Need>, first: Size }

spec fn Search.is_part_of(self, all: [Need], game: Game) -> Bool {
  are_in_order(@needs) and @first + @needs.size <= all.size and every at, need in @needs {
    need.shape == @shape and need.fits(game) and all[@first + at] == need
  }
}

spec fn is_searched(searches: [Search], place: Int) -> Bool {
  any search in searches { search.first <= place < search.first + search.needs.size }
}

// A game's combinations, prepared for counting. A need that several of them share is tested once.
pub type Counter {
  pub readonly game: ProofOnly<Game>,
  hand_size: HandSize,
  wrap: Wrap,
  searches: List<Search>,
  needs: List<Need>,
  needs_by_combination: List<List<Int>>,  // It's empty if no hand could hold the combination.
}
  claim @hand_size == @game.hand_size, @wrap == @game.wrap
  claim every search in @searches { search.is_part_of(@needs, @game) }
  claim every place in 0..@needs.size { is_searched(@searches, place) }
  claim @needs_by_combination.size == @game.combinations.size
  claim every places in @needs_by_combination {
    every place in places { 0 <= place < @needs.size }
  }
  claim every at, places in @needs_by_combination {
    decides(needs_at(places, @needs), @game, @game.combinations[at])
  }

fn needs_of_shape(needs: [Need], shape: Shape) -> List<Need> {
  claim are_in_order(result)
  claim every need in result { need.shape == shape and needs.has(need) }
  claim every need in needs { need.shape != shape or result.has(need) }

  distinct = Set.of(needs.filter(need => need.shape == shape)).keys()
  distinct.sorted_by(need => (need.size, need.times))
}

// Returns a search for each shape that's wanted, and all their needs in a row.
fn plan_searches(game: ProofOnly<Game>, wanted: [Need]) -> (List<Search>, List<Need>) {
  proved require every need in wanted { need.fits(game) }
  claim every search in result.0 { search.is_part_of(result.1, game) }
  claim every place in 0..result.1.size { is_searched(result.0, place) }
  claim every need in wanted { result.1.has(need) }

  var searches = List<Search>(), all = List<Need>()
  for at, shape in Shape.all {
    invariant every need in wanted { Int(need.shape) >= at or all.has(need) }

    needs = needs_of_shape(wanted, shape)
    if needs.is_empty() { continue }
    searches.push(Search { shape, needs, first: all.size })
    all.extend(needs)
  }

  (searches, all)
}

fn places_of(needs: [Need], all: [Need]) -> List<Int> {
  claim needs_at(result, all) == needs, every place in result { 0 <= place < all.size }

  needs.map(need => all.find(need) else panic("every need is searched for"))
}

pub fn Counter.new(game: Game) -> Counter {
  proved require game.lacks_wild_cards()
  claim identical(result.game, game)

  wanted = game.combinations.map(combination => needs_of(game, combination))
  (searches, all) = plan_searches(proof_only(game), wanted.flat_map(needs => needs))
  Counter {
    game: proof_only(game),
    hand_size: game.hand_size,
    wrap: game.wrap,
    searches,
    needs_by_combination: wanted.map(needs => places_of(needs, all)),
    needs: all,
  }
}

pub fn Workspace.new(counter: Counter) -> Workspace {
  Workspace { met: List.filled(counter.needs.size, block.no_hands) }
}

inline fn Counter.find_runs_in(
  self,
  links: Links,
  needs: [Need],
  edit reached: Planes,
  edit spare: Planes,
  edit met: [Plane],
) {
  proved require met.size == needs.size, are_in_order(needs)
  proved require every need in needs { need.fits(@game) and need.shape is :run | :suited_run }
  claim every at, need in needs { marks_true_runs(met[at], @game, links, need.size) }

  same = links.is_same
  next = links.is_next
  if @wrap == :ace {
    find_seconds(links, @hand_size, edit spare)
    find_runs(same, spare, next, 1, @hand_size, needs, edit reached, edit met, adds: false)
  } else {
    find_runs(same, next, next, 0, @hand_size, needs, edit reached, edit met, adds: false)
  }

  spec straight = Track {
    keeps: same,
    seconds: if @wrap == :ace { spare } else { next },
    gains: next,
    lead: Int(@wrap == :ace),
  }

  spec found = met[..]
  if @wrap == :around {
    find_wrapped_gains(links, @hand_size, edit spare, edit reached)
    find_runs(links.in_suit, spare, spare, 0, @hand_size, needs, edit reached, edit met, adds: true)
  }

  spec wrapped = Track { keeps: links.in_suit, seconds: spare, gains: spare, lead: 0 }
  prove every at, need in needs { marks_true_runs(met[at], @game, links, need.size) } by {
    runs_are_marked(@game, links, need.size, straight, wrapped, (old met)[at], found[at], met[at])
  }
}

// A hand, and the bit that stands for it.
pub spec data Deal { word: Word, bit: Int, hand: List<Card> }

pub spec fn Deal.is_in(self, game: Game, sorted: Sorted) -> Bool {
  0 <= @bit < 64 and game.can_deal(@hand) and sorted.shows(game, @word, @bit, @hand)
}

// This bit's hand is counted toward the combination.
pub spec fn Counter.credits(self, work: Workspace, combination: Int, word: Word, bit: Int) -> Bool {
  opaque

  @needs_by_combination.get(combination) is some(places)
    and places.size > 0
    and every place in places { work.met.get(place) is some(met) and has_bit(met[word], bit) }
}

inline fn Counter.search(
  self,
  sorted: Sorted,
  search: Search,
  edit reached: Planes,
  edit spare: Planes,
  edit met: [Plane],
) {
  proved require search.is_part_of(@needs, @game), met.size == search.needs.size
  claim every at, need in search.needs { marks_need(met[at], @game, sorted, need) }

  aspect = aspect_of(search.shape)
  links = if aspect == :rank { sorted.ranks } else { sorted.cards }
  if search.shape.is_run() {
    @find_runs_in(links, search.needs, edit reached, edit spare, edit met)
    prove every at, need in search.needs { marks_need(met[at], @game, sorted, need) } by {
      runs_meet_need(met[at], @game, sorted, need)
    }
  } else {
    together = if aspect == :suit { links.in_suit } else { links.is_same }
    find_groups(together, @hand_size, search.needs, edit reached, edit spare, edit met)
    prove every at, need in search.needs { marks_need(met[at], @game, sorted, need) } by {
      groups_meet_need(met[at], @game, sorted, need)
    }
  }
}

pub simd fn Counter.inspect(self, sorted: Sorted, edit work: Workspace) {
  require work.met.size == @needs.size

  // Each hand of the block is counted toward just the combinations that it holds.
  claim every at, combination in @game.combinations {
    every deal: Deal {
      if deal.is_in(@game, sorted) {
        @credits(work, at, deal.word, deal.bit) == rules.holds(@game, deal.hand, combination)
      }
    }
  } by {
    verdict_is_right(self, sorted, work, at, deal)
  }

  for done, search in @searches {
    invariant every place, need in @needs {
      if is_searched(@searches[..done], place) { marks_need(work.met[place], @game, sorted, need) }
    }

    edit met = work.met[search.first..search.first + search.needs.size]
    @search(sorted, search, edit work.reached, edit work.spare, edit met)
  }
}

pub fn Counter.is_possible(self, combination: Int) -> Bool {
  // A combination is only skipped if no hand from the deck holds it.
  claim every hand: Hand {
    if @game.can_deal(hand.cards)
        and rules.holds(@game, hand.cards, @game.combinations[combination]) {
      result
    }
  }

  not @needs_by_combination[combination].is_empty()
}

// Returns those of these hands that hold a combination, in the block that was last inspected.
pub inline fn Counter.holders(self, work: Workspace, combination: Int, among: Plane) -> Plane {
  require @is_possible(combination)
  claim every word in 0..words {
    every bit in 0..64 {
      has_bit(result[word], bit)
        == (has_bit(among[word], bit) and @credits(work, combination, word, bit))
    }
  }

  var holders = among
  places = @needs_by_combination[combination]
  for done, need in places {
    invariant every word in 0..words {
      every bit in 0..64 {
        has_bit(holders[word], bit)
          == (has_bit(among[word], bit) and every at in 0..done {
            work.met.get(places[at]) is some(met) and has_bit(met[word], bit)
          })
      }
    }

    for word in 0..words { holders[word] &= work.met[need][word] }
  }

  holders
}
