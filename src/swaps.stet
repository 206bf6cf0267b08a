// Searches for the cards that a hand's wild cards should stand for, to make a combination.
//
// It tries places for the parts, and not cards for the wild cards, of which there are far more
// ways. Suited parts go first, since they need particular cards. Runs and sets then ask only for
// ranks, and flushes only for suits, and last those are paired up into cards that the deck has.
import ./draft { Draft }
import ./game { Aspect, Card, HandSize, Part, Shape, aspect_of, max_hand_size }
import ./packing { Key, card_of }
import ./stock { Stock }

table turn_of(shape: Shape) -> Int {
  :suited_run => 0
  :suited_set => 1
  :run        => 2
  :set        => 3
  :flush      => 4
}

type Search {
  stock: read Stock,
  parts: List<Part>,  // in the order that they're placed, with each shape's largest first
  real_cards: Int,
  hand_size: Int,
}

// It's inline for the same reason as `Draft.add_card`.
inline fn Search.add(self, edit draft: Draft, aspect: Aspect, key: Key, copies: Int) {
  if aspect == :card {
    card = @stock.of(:card).card_with(key) else panic("parts are placed in the deck")
    draft.add_card(card, copies)
  } else {
    draft.add_key(aspect, key, copies)
  }
}

// How many wild cards are still free to choose this aspect.
fn Search.spare(self, draft: Draft, aspect: Aspect) -> Int { @hand_size - draft.held(aspect).size }

// How many of those can bring in a key that the hand lacks. A wild card that has to repeat a key
// can't. Nor can one that has to repeat a card, since it repeats a rank and a suit too.
fn Search.spare_for_new(self, draft: Draft, aspect: Aspect) -> Int {
  min(
    @spare(draft, aspect) - draft.lacking(aspect).repeats,
    @spare(draft, :card) - draft.lacking(:card).repeats,
  )
}

// If this is false, no way to place the parts from `at` on can help.
fn Search.has_hope(self, draft: Draft, at: Int) -> Bool {
  for aspect in Aspect.all {
    if draft.lacking(aspect).new_keys() > @spare_for_new(draft, aspect) { return false }
  }

  // Suited parts have many places to try, so first see that the rest could be made without them.
  run = @parts.find_where(part => part.shape == :run) else return true
  run <= at or @place_run(draft, run) is not none
}

// Places the parts from `at` on, which is the first of its shape.
fn Search.place_shape(self, draft: Draft, at: Int) -> List<Card>? {
  if not @has_hope(draft, at) { return none }
  part = @parts.get(at) else return @pair_up(draft)
  if part.shape.is_run() { return @place_run(draft, at) }

  var taken = List<Int>()
  @place_group(draft, at, draft.held(aspect_of(part.shape)).groups(), edit taken)
}

// `filled` has a bit for each step of the run that the hand already has.
fn gaps(size: HandSize, filled: u32) -> Int { size - filled.count_ones() }

// Fills the gaps of the run from `start` with wild cards, and goes on to the next part.
inline fn Search.try_run(self, draft: Draft, at: Int, start: Key, filled: u32) -> List<Card>? {
  (aspect, size) = (aspect_of(@parts[at].shape), @parts[at].size)
  if not @stock.has_run(aspect, start, size) { return none }
  var next = draft
  for steps in 0..size {
    if (filled >> steps) % 2 == 0 { @add(edit next, aspect, @stock.step(start, steps), 1) }
  }

  @place_shape(next, at + 1)
}

// Tries the runs whose first card from the hand has this key. `above` is the filled steps of the
// one that starts there, and the others start lower, with some wild cards in the lead.
fn Search.try_runs_through(self, draft: Draft, at: Int, key: Key, above: u32) -> List<Card>? {
  (aspect, size) = (aspect_of(@parts[at].shape), @parts[at].size)
  spare = @spare_for_new(draft, aspect)
  for lead in 0..size {
    start = @stock.step(key, -lead)
    filled = (above % (u32(1) << (size - lead))) << lead

    // The runs from here down have too many gaps, or else are tried through an earlier card.
    has_earlier_card = lead > 0 and draft.held(aspect).count(start) > 0
    if gaps(size, filled) > spare or has_earlier_card { break }
    if @try_run(draft, at, start, filled) is some(cards) { return cards }
  }

  none
}

// Tries the runs that use some of the hand, and then those that are all wild.
fn Search.place_run(self, draft: Draft, at: Int) -> List<Card>? {
  (aspect, size) = (aspect_of(@parts[at].shape), @parts[at].size)
  (held, spare) = (draft.held(aspect), @spare_for_new(draft, aspect))
  for index, key in held.keys() {
    above = held.filled_steps(key, size, @stock.ranks)
    if gaps(size, above) > spare or held.keys()[..index].has(key) { continue }
    if @try_runs_through(draft, at, key, above) is some(cards) { return cards }
  }

  if size > spare { return none }
  for start in @stock.of(aspect).keys {
    if held.filled_steps(start, size, @stock.ranks) != 0 { continue }
    if @try_run(draft, at, start, filled: 0) is some(cards) { return cards }
  }

  none
}

// The choices are the hand's `groups`, and then the deck's other keys, so the first try is the one
// that needs the fewest wild cards. `taken` has the choices of this shape's earlier parts.
fn Search.place_group(
  self,
  draft: Draft,
  at: Int,
  groups: [Key],
  edit taken: List<Int>,
) -> List<Card>? {
  part = @parts[at]
  aspect = aspect_of(part.shape)
  others = @stock.of(aspect).keys[..]

  // Equal parts take their places in order, since it's no use to exchange them.
  first = if taken.last() is some(last) and @parts[at - 1] == part { last + 1 } else { 0 }
  for choice in first..groups.size + others.size {
    key = groups.get(choice) else others[choice - groups.size]
    if taken.has(choice) or (choice >= groups.size and groups.has(key)) { continue }
    missing = max(part.size - draft.held(aspect).count(key), 0)
    if missing > @spare(draft, aspect) { break }

    var next = draft
    @add(edit next, aspect, key, missing)
    if @parts.get(at + 1)?.shape != part.shape {
      if @place_shape(next, at + 1) is some(cards) { return cards }
    } else if @has_hope(next, at + 1) {
      taken.push(choice)
      if @place_group(next, at + 1, groups, edit taken) is some(cards) { return cards }
      _ = taken.pop()
    }
  }

  none
}

// A wild card that no suited part has claimed, with the rank and the suit that it has been given.
type FreeWild { rank: Key?, suit: Key? = none }

// Returns none if the deck has no card with that rank and that suit.
fn FreeWild.card_in(self, stock: Stock) -> Card? {
  match (@rank, @suit) {
    (some(rank), some(suit)) => stock.of(:card).card_with(rank | suit)
    (some(rank), none) => stock.of(:rank).card_with(rank)
    (none, some(suit)) => stock.of(:suit).card_with(suit)
    (none, none) => stock.of(:rank).card_with(stock.of(:rank).keys[0])
  }
}

// Gives the suit to a wild card that can have it, and finds another for the suit that had that one.
// This is Kuhn's method, which fails only if there's no way at all. `tried` has a bit for each wild
// card.
fn give_suit(stock: Stock, suit: Key, edit wilds: [FreeWild], edit tried: u32) -> Bool {
  for may_move in [false, true] {
    for at in 0..wilds.size {
      (wild, bit) = (wilds[at], u32(1) << at)
      if (wild.suit is not none) != may_move or (tried & bit) != 0 { continue }
      if FreeWild { rank: wild.rank, suit }.card_in(stock) is none { continue }
      tried |= bit
      if wild.suit is some(other) and not give_suit(stock, other, edit wilds, edit tried) {
        continue
      }

      wilds[at].suit = suit
      return true
    }
  }

  false
}

// Pairs the ranks that runs and sets asked for with the suits that flushes did, and returns a card
// for every wild card.
fn Search.pair_up(self, draft: Draft) -> List<Card>? {
  cards = draft.held(:card).keys()
  (ranks, suits) = (draft.held(:rank).keys()[cards.size..], draft.held(:suit).keys()[cards.size..])
  var free = List.filled_by(@spare(draft, :card), at => FreeWild { rank: ranks.get(at) })
  for suit in suits {
    var tried: u32 = 0
    if not give_suit(@stock, suit, edit free, edit tried) { return none }
  }

  claimed = cards[@real_cards..].map(card_of)
  claimed + free.map(wild => wild.card_in(@stock) else panic("the deck has each choice"))
}

// Returns a card for each of `wilds` wild cards, with which the `real` cards have all these parts.
// Returns none if there's no such choice.
pub fn find(stock: Stock, parts: [Part], real: [Card], wilds: Size) -> List<Card>? {
  require real.size + wilds <= max_hand_size

  hand_size = real.size + wilds
  if not stock.has_room_for(parts, hand_size) { return none }

  draft = Draft.new(parts, real)
  in_turn = parts.sorted_by(part => (turn_of(part.shape), -part.size))
  Search { stock, parts: in_turn, real_cards: real.size, hand_size }.place_shape(draft, 0)
}

// With this many ways to try, the worst hands take a second or two each.
pub const max_ways = 1_000_000

// Whether a search for these parts may have to try more than `max_ways` ways to place them.
pub fn is_too_hard(stock: Stock, parts: [Part], hand_size: Int) -> Bool {
  is_mix = parts.any(part => part.shape != parts[0].shape)
  if not is_mix or not stock.has_room_for(parts, hand_size) { return false }

  var ways = 1.0  // This can outgrow an Int, and is exact anywhere near the limit.
  for at, part in parts {
    // If any rank goes with any suit, the first try for a set or a flush never has to be undone.
    if part.shape is :set | :flush and stock.has_every_pairing() { continue }
    taken = parts[..at].count(earlier => earlier.shape == part.shape)
    equals = parts[..=at].count(other => other == part)
    ways = ways * F64(stock.places(part.shape, part.size).size - taken) / F64(equals)
  }

  ways > F64(max_ways)
}
