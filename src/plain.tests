import ./game { Part, Wrap, joker }

const rank_names = "23456789TJQKA"
const suit_names = "cdhs"

fn position(names: Str, name: u8) -> u8 { u8(names.find(name) else panic("no such name")) }

fn card_named(word: Str) -> Card {
  Card { rank: position(rank_names, word[0]), suit: position(suit_names, word[1]) }
}

fn game_of(deck: [Card], hand_size: Int, wrap: Wrap) -> Game {
  Game {
    ranks: rank_names.char_list().map(name => "{name}"),
    suits: suit_names.char_list().map(name => "{name}"),
    deck,
    hand_size,
    wrap,
    combinations: [],
  }
}

fn combination_of(parts: [(Shape, Int)]) -> Combination {
  Combination { name: "", parts: parts.map(((shape, size)) => Part { shape, size }) }
}

// Whether a hand of ordinary cards, such as "Ah 2c", holds all of these parts.
fn has(hand: Str, parts: [(Shape, Int)], wrap: Wrap = :no) -> Bool {
  cards = hand.words().map(card_named)
  holds(game_of(cards, cards.size, wrap), cards, combination_of(parts))
}

test "a larger group holds a smaller part" {
  expect has("7c 2d 7h 7s", [(:set, 2)])
  expect has("7c 2d 7h 7s", [(:set, 3)])
  expect not has("7c 2d 7h 7s", [(:set, 4)])
}

test "parts of one shape need different groups" {
  expect not has("7c 7d 7h 7s", [(:set, 2), (:set, 2)])
  expect has("7c 2d 7h 2s 7d", [(:set, 2), (:set, 3)])
  expect not has("7c 2d 7h 2s 3d", [(:set, 2), (:set, 3)])
  expect has("2c 3d 4c 5d", [(:flush, 2), (:flush, 2)])
  expect not has("2c 3c 4c 5c", [(:flush, 2), (:flush, 2)])
}

test "parts of different shapes may share cards, and needn't" {
  expect has("2c 3c 4c", [(:run, 3), (:flush, 3)])
  expect has("2c 3c 4d 9c", [(:run, 3), (:flush, 3)])
  expect not has("2c 3c 4d 9c", [(:suited_run, 3)])
}

test "a suited set is copies of one card" {
  expect has("7c 2d 7c", [(:suited_set, 2)])
  expect not has("7c 2c 7d", [(:suited_set, 2)])
}

test "a repeated rank neither breaks a run nor lengthens it" {
  expect has("5c 3d 4h 4s", [(:run, 3)])
  expect not has("5c 3d 4h 4s", [(:run, 4)])
}

test "runs wrap as the game says" {
  wrap = each(Wrap.all)
  shape = each(Shape.run, Shape.suited_run)
  expect has("Qc Kc Ac", [(shape, 3)], wrap)
  expect has("Ac 2c 3c", [(shape, 3)], wrap) == (wrap != :no)
  expect has("Kc Ac 2c", [(shape, 3)], wrap) == (wrap == :around)
}

test "a run uses each rank once at most" {
  every_rank = "2c 3c 4c 5c 6c 7c 8c 9c Tc Jc Qc Kc Ac Ad"
  wrap = each(Wrap.all)
  expect has(every_rank, [(:run, 13)], wrap)
  expect not has(every_rank, [(:run, 14)], wrap)
}

// The same for a hand from an ordinary deck whose deuces are wild, where * is a joker.
fn can_have(hand: Str, parts: [(Shape, Int)]) -> Bool {
  cards = hand.words().map(word => if word == "*" { joker } else { card_named(word) })
  ordinary = List.filled_by(52, at => Card { rank: u8(at / 4), suit: u8(at % 4) })
  game = Game { ..game_of(ordinary + [joker, joker], cards.size, :no), wild: Set.of(ordinary[..4]) }
  can_hold(game, Stock.new(game), cards, combination_of(parts))
}

test "a wild card may be itself, or a card that's already in the hand" {
  expect can_have("2c 3c 4c", [(:suited_run, 3)])
  expect can_have("Kc Kd Kh Ks *", [(:set, 5)])
  expect can_have("Kc 2d *", [(:suited_set, 3)])
  expect not can_have("Kc Kd *", [(:suited_set, 3)])
}

test "a wild card is the same card for every part of a combination" {
  expect can_have("7d 8d 9d Jd *", [(:run, 5), (:flush, 5)])
  expect can_have("6s 7h 9h Ts *", [(:run, 5)])
  expect can_have("6s 7h 9h Ts *", [(:set, 2)])
  expect not can_have("6s 7h 9h Ts *", [(:run, 5), (:set, 2)])
}
