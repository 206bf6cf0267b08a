// What a designer describes: a deck, a hand size and the combinations that score.
import unicode
import ./lists
import ./naming { Name, is_numeral }

// The vector code keeps a card in 16 bits, with a byte each for its suit and its rank, and keeps a
// card's position in the deck in 16 bits too.
pub const max_names = 255
pub const max_deck_size = 65_535

// The largest hand that a common game deals, which is the landlord's in dou dizhu.
pub const max_hand_size = 20

pub type HandSize = Int where 1 <= it <= max_hand_size
pub type Names = List<Name> where 1 <= it.size <= max_names

// A card's rank and suit are positions in the game's lists of names. Rank 0 is the lowest.
pub data Card { rank: u8, suit: u8 }

Card is Ordered

// No list of names is long enough to reach this rank or this suit, so a joker sorts last.
pub const joker = Card { rank: 255, suit: 255 }

// With `ace`, the top rank may also start a run, below the lowest. With `around`, the ranks form a
// circle. Either way, a run uses each rank once at most.
pub type Wrap = no | ace | around

pub table Shape | words: Str {
  set           | "set"
  run           | "run"
  flush         | "flush"
  suited_set    | "suited set"
  suited_run    | "suited run"
}

pub fn Shape.is_run(self) -> Bool { self is :run | :suited_run }

// How much of a card a shape looks at.
pub type Aspect = rank | suit | card

pub table aspect_of(shape: Shape) -> Aspect {
  :set or :run               => :rank
  :flush                     => :suit
  :suited_set or :suited_run => :card
}

// Asks for at least `size` cards that make the shape.
pub data Part { shape: Shape, size: HandSize }

// A hand holds a combination if it holds every part. Parts of one shape need different ranks, suits
// or cards, and parts of different shapes may share cards.
pub data Combination { name: Text, parts: List<Part> } where parts.size > 0

pub data Game {
  ranks: Names,
  suits: Names,
  deck: List<Card>,         // It has an item for each copy of a card, and for each joker.
  wild: Set<Card> = Set(),  // the cards that are wild, other than jokers
  hand_size: HandSize,
  wrap: Wrap,
  combinations: List<Combination>,
}
  where hand_size <= deck.size <= max_deck_size
    and deck.all(card => card == joker or (card.rank < ranks.size and card.suit < suits.size))

pub fn Game.is_wild(self, card: Card) -> Bool { card == joker or @wild.has(card) }

pub spec fn Game.lacks_wild_cards(self) -> Bool {
  opaque

  every card in @deck { not @is_wild(card) }
}

pub fn Game.has_wild_cards(self) -> Bool {
  claim result == not @lacks_wild_cards()

  @deck.any(card => @is_wild(card))
}

// The hand has the right size, and no more copies of any card than the deck does.
pub spec fn Game.can_deal(self, hand: [Card]) -> Bool {
  opaque

  hand.size == @hand_size and lists.comes_from(hand, @deck)
}

pub spec fn Game.needs_rank_order(self) -> Bool {
  opaque

  any combination in @combinations {
    any part in combination.parts { part.shape is :set | :run }
  }
}

pub spec fn Game.needs_suit_order(self) -> Bool {
  opaque

  any combination in @combinations {
    any part in combination.parts { part.shape is :flush | :suited_set | :suited_run }
  }
}

// A numeral won't do, since it would be read as part of the rank.
fn is_one_symbol(suit: Str) -> Bool {
  unicode.grapheme_count(suit) == 1 and not suit.char_list().any(is_numeral)
}

// Writes a card as "7♠" if every suit is a single symbol, and otherwise as "7-Moons" or "7-2".
pub fn Game.card_name(self, card: Card) -> Text {
  if card == joker { return "Joker" }
  separator = if @suits.all(suit => is_one_symbol(suit)) { "" } else { "-" }
  "{@ranks[card.rank]}{separator}{@suits[card.suit]}"
}
