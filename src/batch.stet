// Many hands side by side, one in each lane of a vector.
import ./game { Card, HandSize, max_hand_size }

pub const lanes = 64

pub type Lane = Int where 0 <= it < lanes
pub type Row = [u16; lanes]

// `rows[i][lane]` belongs to card i of that lane's hand. Rows past the hand's size mean nothing.
pub type Rows = [Row; max_hand_size]

pub fn empty_rows() -> Rows { [[u16(0); lanes]; max_hand_size] }

// The same, for cards that fit in bytes.
pub type ByteRows = [[u8; lanes]; max_hand_size]

// The numbers that one lane has in the first `size` rows.
pub spec fn wide_lane(rows: Rows, size: Int, lane: Int) -> [Int] {
  opaque

  require 0 <= size <= max_hand_size, 0 <= lane < lanes
  claim result.size == size, every at in 0..size { result[at] == rows[at][lane] }

  rows[..size].map(row => Int(row[lane]))
}

pub spec fn byte_lane(rows: ByteRows, size: Int, lane: Int) -> [Int] {
  opaque

  require 0 <= size <= max_hand_size, 0 <= lane < lanes
  claim result.size == size, every at in 0..size { result[at] == rows[at][lane] }

  rows[..size].map(row => Int(row[lane]))
}

// A key has the suit in its high byte and the rank in its low one, so keys sort by suit and then by
// rank. No rank is 255, so keys that differ by one are always of the same suit.
pub const suit_bits: u16 = 0xff00
pub const rank_bits: u16 = 0x00ff

pub fn key_of(card: Card) -> u16 {
  claim card_of(result) == card

  u16(card.suit) * 256 + u16(card.rank)
}

pub fn card_of(key: u16) -> Card { Card { rank: u8(key % 256), suit: u8(key / 256) } }

pub spec fn cards_in(keys: Rows, hand_size: HandSize, lane: Lane) -> [Card] {
  opaque

  claim result.size == hand_size
  claim every at in 0..hand_size { result[at] == card_of(keys[at][lane]) }

  keys[..hand_size].map(row => card_of(row[lane]))
}

pub fn hand_in(keys: Rows, hand_size: HandSize, lane: Lane) -> List<Card> {
  claim result == cards_in(keys, hand_size, lane)

  List.filled_by(hand_size, at => card_of(keys[at][lane]))
}
