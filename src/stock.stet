// The cards that a wild card may stand for, which are those that the deck has a copy of.
import ./game { Aspect, Card, Game, Part, Shape, Wrap, aspect_of, joker, max_hand_size }
import ./packing { Key, card_of, key_for }

// The ranks, the suits or the cards that the deck has.
pub type Supply {
  pub readonly keys: List<Key>,
  cards: List<Card?>,  // by key, one of the cards that have it
  longest_run: Int = 0,
}

fn Supply.new(game: Game, aspect: Aspect) -> Supply {
  claim every found in result.cards {
    if found is some(card) { card != joker and game.deck.has(card) }
  }

  var keys = List<Key>()
  highest = Card { rank: u8(game.ranks.size - 1), suit: u8(game.suits.size - 1) }
  var cards = List<Card?>.filled(Int(key_for(aspect, highest)) + 1, none)
  for card in game.deck {
    key = key_for(aspect, card)
    if card == joker or cards[key] is not none { continue }
    keys.push(key)
    cards[key] = card
  }

  Supply { keys, cards }
}

pub fn Supply.card_with(self, key: Key) -> Card? { @cards[key] }

pub type Stock { supplies: List<Supply>, pub readonly ranks: Int, wrap: Wrap }

// It has only real cards from the game's deck.
pub spec fn Stock.is_from(self, game: Game) -> Bool {
  opaque

  every supply in @supplies {
    every found in supply.cards {
      if found is some(card) { card != joker and game.deck.has(card) }
    }
  }
}

pub fn Stock.new(game: Game) -> Stock {
  claim result.is_from(game)

  supplies = Aspect.all.map(aspect => Supply.new(game, aspect))
  var stock = Stock { supplies, ranks: game.ranks.size, wrap: game.wrap }
  for aspect in [Aspect.rank, Aspect.card] {
    longest = stock.find_longest_run(aspect)
    stock.supplies[Int(aspect)].longest_run = longest
  }

  stock
}

// It stops at the longest that a hand could hold.
fn Stock.find_longest_run(self, aspect: Aspect) -> Int {
  var longest = 0
  for start in @of(aspect).keys {
    while longest < max_hand_size and @has_run(aspect, start, longest + 1) { longest += 1 }
  }

  longest
}

pub fn Stock.of(self, aspect: Aspect) -> read Supply { @supplies[Int(aspect)] }

pub fn Stock.has(self, card: Card) -> Bool {
  claim every game: Game {
    if result and @is_from(game) { card != joker and game.deck.has(card) }
  }

  @of(:card).card_with(key_for(:card, card)) == card
}

// Whether each suit that the deck has comes in each rank that it has.
pub fn Stock.has_every_pairing(self) -> Bool {
  @of(:card).keys.size == @of(:rank).keys.size * @of(:suit).keys.size
}

// The key that's some ranks higher, or lower, in the same suit. It goes round past either end.
pub fn Stock.step(self, key: Key, steps: Int) -> Key {
  require -@ranks <= steps <= @ranks

  rank = Int(card_of(key).rank) + steps
  turn = if rank < 0 { @ranks } else if rank >= @ranks { -@ranks } else { 0 }
  Key(Int(key) + steps + turn)
}

// Whether the game allows a run of this size from `start`, and the deck has every step of it.
pub fn Stock.has_run(self, aspect: Aspect, start: Key, size: Int) -> Bool {
  rank = Int(card_of(start).rank)
  is_allowed = match @wrap {
    :no => rank + size <= @ranks
    :ace => rank + size <= @ranks or rank == @ranks - 1
    :around => true
  }

  supply = @of(aspect)
  is_allowed
    and size <= @ranks
    and every steps in 0..size { supply.card_with(@step(start, steps)) is not none }
}

// The keys that a part of this shape and size could have. A run's key is that of its first card.
pub fn Stock.places(self, shape: Shape, size: Int) -> List<Key> {
  aspect = aspect_of(shape)
  @of(aspect).keys.filter(key => not shape.is_run() or @has_run(aspect, key, size))
}

// Whether each kind of part, taken alone, fits in the deck and in a hand of this size.
pub fn Stock.has_room_for(self, parts: [Part], hand_size: Int) -> Bool {
  Shape.all.all(shape => {
    supply = @of(aspect_of(shape))
    cards = parts.sum(part => if part.shape == shape { Int(part.size) } else { 0 })
    times = parts.count(part => part.shape == shape)
    cards <= hand_size
      and if shape.is_run() {
        times <= 1 and cards <= supply.longest_run
      } else {
        times <= supply.keys.size
      }
  })
}
