// How the fast code packs a card into 16 bits. Only src/narrow.stet has keys of its own, in bytes.
import ./game { Aspect, Card }

// A key has the suit in its high byte and the rank in its low one, so keys sort by suit and then by
// rank. No rank is 255, so keys that differ by one are always of the same suit.
pub type Key = u16

pub const suit_bits: Key = 0xff00
pub const rank_bits: Key = 0x00ff

pub fn key_of(card: Card) -> Key {
  claim card_of(result) == card

  Key(card.suit) * 256 + Key(card.rank)
}

pub fn card_of(key: Key) -> Card { Card { rank: u8(key % 256), suit: u8(key / 256) } }

pub table bits_for(aspect: Aspect) -> Key {
  :rank => rank_bits
  :suit => suit_bits
  :card => suit_bits | rank_bits
}

// The key for a rank or a suit is its card's, with the other byte cleared. So a mask gets it from a
// key that was dealt, and a rank's key and a suit's combine into their card's with `|`.
pub fn key_for(aspect: Aspect, card: Card) -> Key { key_of(card) & bits_for(aspect) }
