// Reads a designer's description of a game. README.md gives the format.
must only panic explicitly

import ./description/entries { Entries, Entry, Mistake }
import ./description/entries { exception_start, read_entries }
import ./description/name_lists { read_suits_and_ranks }
import ./description/ranges { is_number }
import ./game { Card, Combination, Game, HandSize, Names, Part, Shape, Wrap }
import ./game { joker, max_deck_size, max_hand_size }
import ./naming { has_brief_mark }
import ./stock { Stock }
import ./swaps

type Copies = Int where 0 <= it <= max_deck_size

fn read_copies(entry: Entry) -> Copies {
  if entry.value.parse_digits(10) is some(number) and number <= max_deck_size { return number }
  fail entry.mistake("the copies have to be a number from 0 to {max_deck_size.with_commas()}")
}

fn read_size(entry: Entry, text: Str, what: Str) -> HandSize {
  if text.parse_digits(10) is some(number) and 1 <= number <= max_hand_size { return number }
  fail entry.mistake("{what} has to have from 1 to {max_hand_size} cards")
}

fn read_wrap(entry: Entry) -> Wrap {
  Wrap.from_name(entry.value) else fail entry.mistake("wrap has to be no, ace or around")
}

// The cards that a line is about. It covers every rank if `rank` is none, and likewise for `suit`.
type Selection { rank: Int?, suit: Int? }

fn Selection.covers(self, card: Card) -> Bool {
  (@rank is none or @rank == Int(card.rank)) and (@suit is none or @suit == Int(card.suit))
}

fn position(entry: Entry, names: Names, name: Str, what: Str) -> Int {
  names.find_where(listed => listed == name) else fail entry.mistake("\"{name}\" isn't a {what}")
}

// Reads the words that come after `lead`, such as "rank 2".
fn read_selection(entry: Entry, lead: Str, words: Str, ranks: Names, suits: Names) -> Selection {
  match words.words().list() {
    ["rank", rank] => Selection { rank: position(entry, ranks, rank, "rank"), suit: none }
    ["suit", suit] => Selection { rank: none, suit: position(entry, suits, suit, "suit") }
    ["card", rank, suit] => Selection {
      rank: position(entry, ranks, rank, "rank"),
      suit: position(entry, suits, suit, "suit"),
    }
    else => fail entry.mistake("expected {lead}\"rank R\", \"suit S\" or \"card R S\"")
  }
}

// A "copies of" line.
type Exception { cards: Selection, copies: Copies }

fn read_exception(entry: Entry, ranks: Names, suits: Names) -> Exception {
  copies = read_copies(entry)
  words = entry.key.strip_prefix(exception_start) else ""
  Exception { cards: read_selection(entry, exception_start, words, ranks, suits), copies }
}

type WildLine { entry: Entry, cards: Selection }

fn read_wild_line(entry: Entry, ranks: Names, suits: Names) -> WildLine {
  WildLine { entry, cards: read_selection(entry, "wild: ", entry.value, ranks, suits) }
}

// What a description says about its cards.
type Cards {
  ranks: Names,
  suits: Names,
  usual: Copies,
  exceptions: List<Exception>,
  wild: List<WildLine>,
}

fn read_cards(entries: Entries) -> Cards {
  (suits, ranks) = read_suits_and_ranks(entries)
  usual: Copies = if entries.settings.get("copies") is some(line) { read_copies(line) } else { 1 }
  exceptions = entries.exceptions.map(entry => read_exception(entry, ranks, suits))
  wild = entries.wild.map(entry => read_wild_line(entry, ranks, suits))
  Cards { ranks, suits, usual, exceptions, wild }
}

// Of the first `lines` exceptions, the last that covers a card decides how many copies it has.
spec fn Cards.copies_after(self, lines: Int, card: Card) -> Int {
  require 0 <= lines <= @exceptions.size

  if lines == 0 { return @usual }
  line = @exceptions[lines - 1]
  if line.cards.rank is some(rank) and rank != card.rank { return @copies_after(lines - 1, card) }
  if line.cards.suit is some(suit) and suit != card.suit { return @copies_after(lines - 1, card) }
  line.copies
}

spec fn Cards.described_copies(self, card: Card) -> Int {
  is_listed = card.rank < @ranks.size and card.suit < @suits.size
  if is_listed { @copies_after(@exceptions.size, card) } else { 0 }
}

fn Cards.copies(self, card: Card) -> Copies {
  claim result == @copies_after(@exceptions.size, card)

  for exception in reverse @exceptions {
    if exception.cards.covers(card) { return exception.copies }
  }

  @usual
}

fn too_many_cards(line: Int?) -> Mistake {
  Mistake { line, message: "the deck has more than {max_deck_size.with_commas()} cards" }
}

fn Cards.build_deck(self) -> List<Card> {
  claim if succeeds { result.size <= max_deck_size }
  claim if succeeds {
    result.all(card => card.rank < @ranks.size and card.suit < @suits.size)
  }

  claim if succeeds {
    every card: Card { result.count_of(card) == @described_copies(card) }
  }

  var deck = List<Card>()
  for rank in 0..@ranks.size {
    for suit in 0..@suits.size {
      invariant every other: Card {
        is_done = other.rank < rank or (other.rank == rank and other.suit < suit)
        deck.count_of(other) == (if is_done { @described_copies(other) } else { 0 })
      }

      card = Card { rank: u8(rank), suit: u8(suit) }
      copies = @copies(card)
      if deck.size + copies > max_deck_size { fail too_many_cards(line: none) }
      deck.grow_by(copies, card)
    }
  }

  deck
}

// Returns how many jokers join a deck that has some `others`.
fn read_jokers(entries: Entries, others: Copies) -> Copies {
  entry = entries.settings.get("jokers") else return 0
  if not is_number(entry.value) {
    fail entry.mistake("the jokers have to be a whole number from 0 up")
  }

  jokers = entry.value.parse_digits(10) else fail too_many_cards(entry.line)
  if jokers > max_deck_size - others { fail too_many_cards(entry.line) }
  if jokers > 0 and others == 0 { fail entry.mistake("the deck has only jokers") }
  jokers
}

// Returns the cards of `deck`, which has no jokers, that the lines cover.
fn wild_cards_in(deck: [Card], lines: [WildLine]) -> Set<Card> {
  claim if succeeds {
    every card: Card {
      result.has(card) == (deck.has(card) and lines.any(line => line.cards.covers(card)))
    }
  }

  var wild = Set<Card>()
  for line in lines {
    covered = deck.filter(card => line.cards.covers(card))
    if covered.is_empty() {
      fail line.entry.mistake("the deck has no copies of {line.entry.value}")
    }

    wild.extend(covered)
  }

  wild
}

fn read_part(entry: Entry, text: Str) -> Part {
  (words, size) = text.cut_last(' ')
  (some(shape), some(digits)) = (Shape.all.first_where(shape => shape.words == words), size) else {
    shapes = Shape.all.map(shape => "{shape.words} N").join(", ")
    fail entry.mistake("\"{text}\" isn't a part: join {shapes} with +")
  }

  Part { shape, size: read_size(entry, digits, "a {shape.words}") }
}

fn read_combination(entry: Entry) -> Combination {
  if entry.key.is_empty() {
    fail entry.mistake("the combination needs a name before the =")
  }

  parts = entry.value.split('+').map(text => read_part(entry, text.trim()))
  for shape in [Shape.run, Shape.suited_run] {
    if parts.count(part => part.shape == shape) > 1 {
      fail entry.mistake("a combination can have only one {shape.words}")
    }
  }

  Combination { name: entry.key, parts }
}

fn source_of(entries: Entries, combination: Combination) -> Entry {
  entries.combinations.get(combination.name) else panic("it was read from a line")
}

fn check_mixes(entries: Entries, game: Game) {
  if not game.has_wild_cards() { return }
  stock = Stock.new(game)
  for combination in game.combinations {
    if not swaps.is_too_hard(stock, combination.parts, game.hand_size) { continue }
    entry = source_of(entries, combination)
    limit = swaps.max_ways.with_commas()
    fail entry.mistake(
      "with wild cards, a mix can have at most {limit} ways to place its parts: use fewer parts"
    )
  }
}

pub fn parse(text: Str) -> Game {
  // The deck has just the copies of each card that the description gives it.
  // - Reading the lines' names and numbers is only tested.
  claim if succeeds {
    every card: Card {
      card == joker
        or result.deck.count_of(card) == read_cards(read_entries(text)).described_copies(card)
    }
  }

  // It has just the jokers that the description gives it, too. No "wild" line moves or changes a
  // card, so a seed's deals stay as they are.
  claim if succeeds {
    others = read_cards(read_entries(text)).build_deck()
    result.deck == others + List.filled(read_jokers(read_entries(text), others.size), joker)
  }

  // Its wild cards are its jokers, and the cards that a "wild" line covers.
  claim if succeeds {
    every card in result.deck {
      result.is_wild(card)
        == (card == joker
          or read_cards(read_entries(text)).wild.any(line => line.cards.covers(card)))
    }
  }

  entries = read_entries(text)
  cards = read_cards(entries)
  var deck = cards.build_deck()
  jokers = read_jokers(entries, deck.size)
  wild = wild_cards_in(deck, cards.wild)
  deck.grow_by(jokers, joker)

  hand = entries.required("hand")
  hand_size = read_size(hand, hand.value, "a hand")
  if hand_size > deck.size {
    fail hand.mistake("the deck has only {deck.size.with_noun("card")}")
  }

  wrap = if entries.settings.get("wrap") is some(entry) { read_wrap(entry) } else { Wrap.no }
  combinations = entries.combinations.map((_, entry) => read_combination(entry))
  if combinations.is_empty() {
    fail Mistake { line: none, message: "there's no combination, such as \"Pair = set 2\"" }
  }

  game = Game { ranks: cards.ranks, suits: cards.suits, deck, wild, hand_size, wrap, combinations }
  check_mixes(entries, game)
  game
}

// Reads a description for --brief. Any mistake that `parse` finds comes before a name with a mark.
pub fn parse_for_brief(text: Str) -> Game {
  claim if succeeds { identical(result, parse(text)) }
  claim if succeeds {
    every combination in result.combinations { not has_brief_mark(combination.name) }
  }

  game = parse(text)
  for combination in game.combinations {
    if not has_brief_mark(combination.name) { continue }
    entry = source_of(read_entries(text), combination)
    fail entry.mistake("rename \"{entry.key}\": with --brief, a name can't have >, ≈, | or ; in it")
  }

  game
}
