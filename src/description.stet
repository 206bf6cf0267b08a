// Reads a designer's description of a game. README.md gives the format, and the modules in
// src/description/ read its lines, its lists of names, its cards and its combinations.
must only panic explicitly

import ./brief_marks { has_brief_mark }
import ./description/cards { read_cards, read_jokers, read_wild_lines, wild_cards_in }
import ./description/combinations { check_mixes, check_names_for_brief, read_combinations }
import ./description/entries { Entries, Entry, read_entries, read_size }
import ./game { Card, Game, Wrap, joker }

fn read_wrap(entry: Entry) -> Wrap {
  Wrap.from_name(entry.value) else fail entry.mistake("wrap has to be no, ace or around")
}

fn read_game(entries: Entries) -> Game {
  cards = read_cards(entries)
  wild_lines = read_wild_lines(entries, cards)
  var deck = cards.build_deck()
  jokers = read_jokers(entries, deck.size)
  wild = wild_cards_in(deck, wild_lines)
  deck.grow_by(jokers, joker)

  hand = entries.required("hand")
  hand_size = read_size(hand, hand.value, "a hand")
  if hand_size > deck.size {
    fail hand.mistake("the deck has only {deck.size.with_noun("card")}")
  }

  wrap = if entries.settings.get("wrap") is some(entry) { read_wrap(entry) } else { Wrap.no }
  combinations = read_combinations(entries)
  game = Game { ranks: cards.ranks, suits: cards.suits, deck, wild, hand_size, wrap, combinations }
  check_mixes(entries, game)
  game
}

pub fn parse(text: Str) -> Game {
  // The deck has just the copies of each card that the description gives it.
  // - Reading the lines' names and numbers is only tested.
  claim if succeeds {
    every card: Card {
      card == joker
        or result.deck.count_of(card) == read_cards(read_entries(text)).described_copies(card)
    }
  }

  // It has just the jokers that the description gives it, too, and they come after the other cards.
  // - That a "wild" line leaves the order of the cards alone is only tested.
  claim if succeeds {
    others = read_cards(read_entries(text)).build_deck()
    result.deck == others + List.filled(read_jokers(read_entries(text), others.size), joker)
  }

  // Its wild cards are its jokers, and the cards that a "wild" line covers.
  claim if succeeds {
    lines = read_wild_lines(read_entries(text), read_cards(read_entries(text)))
    every card in result.deck {
      result.is_wild(card) == (card == joker or lines.any(line => line.cards.covers(card)))
    }
  }

  read_game(read_entries(text))
}

// Reads a description for --brief. Any mistake that `parse` finds comes before a name with a mark.
pub fn parse_for_brief(text: Str) -> Game {
  claim if succeeds { identical(result, parse(text)) }
  claim if succeeds {
    every combination in result.combinations { not has_brief_mark(combination.name) }
  }

  entries = read_entries(text)
  game = read_game(entries)
  check_names_for_brief(entries, game)
  game
}
