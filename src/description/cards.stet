// Builds the deck that a description gives, and finds its wild cards.
must only panic explicitly

import ../game { Card, Names, max_deck_size }
import ./entries { Entries, Entry, Mistake, exception_start }
import ./name_lists { read_suits_and_ranks }
import ./ranges { is_number }

type Copies = Int where 0 <= it <= max_deck_size

fn read_copies(entry: Entry) -> Copies {
  if entry.value.parse_digits(10) is some(number) and number <= max_deck_size { return number }
  fail entry.mistake("the copies have to be a number from 0 to {max_deck_size.with_commas()}")
}

// The cards that a line is about. It covers every rank if `rank` is none, and likewise for `suit`.
pub type Selection { rank: Int?, suit: Int? }

pub fn Selection.covers(self, card: Card) -> Bool {
  (@rank is none or @rank == Int(card.rank)) and (@suit is none or @suit == Int(card.suit))
}

fn position(entry: Entry, names: Names, name: Str, what: Str) -> Int {
  names.find_where(listed => listed == name) else fail entry.mistake("\"{name}\" isn't a {what}")
}

// Reads the words that come after `lead`, such as "rank 2".
fn read_selection(entry: Entry, lead: Str, words: Str, ranks: Names, suits: Names) -> Selection {
  match words.words().list() {
    ["rank", rank] => Selection { rank: position(entry, ranks, rank, "rank"), suit: none }
    ["suit", suit] => Selection { rank: none, suit: position(entry, suits, suit, "suit") }
    ["card", rank, suit] => Selection {
      rank: position(entry, ranks, rank, "rank"),
      suit: position(entry, suits, suit, "suit"),
    }
    else => fail entry.mistake("expected {lead}\"rank R\", \"suit S\" or \"card R S\"")
  }
}

// A "copies of" line.
type Exception { cards: Selection, copies: Copies }

fn read_exception(entry: Entry, ranks: Names, suits: Names) -> Exception {
  copies = read_copies(entry)
  words = entry.key.strip_prefix(exception_start) else ""
  Exception { cards: read_selection(entry, exception_start, words, ranks, suits), copies }
}

// What a description says about its cards, other than the jokers and which are wild.
pub type Cards {
  pub readonly ranks: Names,
  pub readonly suits: Names,
  usual: Copies,
  exceptions: List<Exception>,
}

pub fn read_cards(entries: Entries) -> Cards {
  (suits, ranks) = read_suits_and_ranks(entries)
  usual: Copies = if entries.settings.get("copies") is some(line) { read_copies(line) } else { 1 }
  exceptions = entries.exceptions.map(entry => read_exception(entry, ranks, suits))
  Cards { ranks, suits, usual, exceptions }
}

// Of the first `lines` exceptions, the last that covers a card decides how many copies it has.
spec fn Cards.copies_after(self, lines: Int, card: Card) -> Int {
  require 0 <= lines <= @exceptions.size

  if lines == 0 { return @usual }
  line = @exceptions[lines - 1]
  if line.cards.rank is some(rank) and rank != card.rank { return @copies_after(lines - 1, card) }
  if line.cards.suit is some(suit) and suit != card.suit { return @copies_after(lines - 1, card) }
  line.copies
}

pub spec fn Cards.described_copies(self, card: Card) -> Int {
  is_listed = card.rank < @ranks.size and card.suit < @suits.size
  if is_listed { @copies_after(@exceptions.size, card) } else { 0 }
}

fn Cards.copies(self, card: Card) -> Copies {
  claim result == @copies_after(@exceptions.size, card)

  for exception in reverse @exceptions {
    if exception.cards.covers(card) { return exception.copies }
  }

  @usual
}

fn too_many_cards(line: Int?) -> Mistake {
  Mistake { line, message: "the deck has more than {max_deck_size.with_commas()} cards" }
}

pub fn Cards.build_deck(self) -> List<Card> {
  claim if succeeds { result.size <= max_deck_size }
  claim if succeeds {
    result.all(card => card.rank < @ranks.size and card.suit < @suits.size)
  }

  claim if succeeds {
    every card: Card { result.count_of(card) == @described_copies(card) }
  }

  var deck = List<Card>()
  for rank in 0..@ranks.size {
    for suit in 0..@suits.size {
      invariant every other: Card {
        is_done = other.rank < rank or (other.rank == rank and other.suit < suit)
        deck.count_of(other) == (if is_done { @described_copies(other) } else { 0 })
      }

      card = Card { rank: u8(rank), suit: u8(suit) }
      copies = @copies(card)
      if deck.size + copies > max_deck_size { fail too_many_cards(line: none) }
      deck.grow_by(copies, card)
    }
  }

  deck
}

// Returns how many jokers join a deck that has some `others`.
pub fn read_jokers(entries: Entries, others: Copies) -> Copies {
  entry = entries.settings.get("jokers") else return 0
  if not is_number(entry.value) {
    fail entry.mistake("the jokers have to be a whole number from 0 up")
  }

  jokers = entry.value.parse_digits(10) else fail too_many_cards(entry.line)
  if jokers > max_deck_size - others { fail too_many_cards(entry.line) }
  if jokers > 0 and others == 0 { fail entry.mistake("the deck has only jokers") }
  jokers
}

pub data WildLine { entry: Entry, cards: Selection }

pub fn read_wild_lines(entries: Entries, cards: Cards) -> List<WildLine> {
  entries.wild.map(entry => WildLine {
    entry,
    cards: read_selection(entry, "wild: ", entry.value, cards.ranks, cards.suits),
  })
}

// Returns the cards of `deck`, which has no jokers, that the lines cover.
pub fn wild_cards_in(deck: [Card], lines: [WildLine]) -> Set<Card> {
  claim if succeeds {
    every card: Card {
      result.has(card) == (deck.has(card) and lines.any(line => line.cards.covers(card)))
    }
  }

  var wild = Set<Card>()
  for line in lines {
    covered = deck.filter(card => line.cards.covers(card))
    if covered.is_empty() {
      fail line.entry.mistake("the deck has no copies of {line.entry.value}")
    }

    wild.extend(covered)
  }

  wild
}
