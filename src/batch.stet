// Many hands side by side, one in each lane of a vector.
import ./game { Card, HandSize, max_hand_size }
import ./packing { card_of }

pub const lanes = 64

pub type Lane = Int where 0 <= it < lanes
pub type Row = [u16; lanes]

// `rows[i][lane]` belongs to card i of that lane's hand. Rows past the hand's size mean nothing.
pub type Rows = [Row; max_hand_size]

pub fn empty_rows() -> Rows { [[u16(0); lanes]; max_hand_size] }

// The same, for cards that fit in bytes.
pub type ByteRows = [[u8; lanes]; max_hand_size]

// The numbers that one lane has in the first `size` rows.
pub spec fn wide_lane(rows: Rows, size: Int, lane: Int) -> [Int] {
  opaque

  require 0 <= size <= max_hand_size, 0 <= lane < lanes
  claim result.size == size, every at in 0..size { result[at] == rows[at][lane] }

  rows[..size].map(row => Int(row[lane]))
}

pub spec fn byte_lane(rows: ByteRows, size: Int, lane: Int) -> [Int] {
  opaque

  require 0 <= size <= max_hand_size, 0 <= lane < lanes
  claim result.size == size, every at in 0..size { result[at] == rows[at][lane] }

  rows[..size].map(row => Int(row[lane]))
}

pub spec fn cards_in(keys: Rows, hand_size: HandSize, lane: Lane) -> [Card] {
  opaque

  claim result.size == hand_size
  claim every at in 0..hand_size { result[at] == card_of(keys[at][lane]) }

  keys[..hand_size].map(row => card_of(row[lane]))
}

pub fn hand_in(keys: Rows, hand_size: HandSize, lane: Lane) -> List<Card> {
  claim result == cards_in(keys, hand_size, lane)

  List.filled_by(hand_size, at => card_of(keys[at][lane]))
}
