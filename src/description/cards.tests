import ../description { parse }
import ./helpers { complaint, small }

fn cards(text: Str) -> Text {
  game = parse(text)
  game.deck.map(card => game.card_name(card)).join(" ")
}

test "by default there's one of each card, and runs don't wrap" {
  expect cards(small) == "1a 1b 2a 2b 3a 3b"
  expect parse(small).wrap == :no
}

test "the last \"copies of\" line that covers a card decides" {
  expect cards(small + "copies of rank 2: 0\ncopies: 2") == "1a 1a 1b 1b 3a 3a 3b 3b"
  expect cards(small + "copies of suit b: 0\ncopies of card 3 b: 2") == "1a 2a 3a 3b 3b"
  expect cards(small + "copies of card 3 b: 2\ncopies of suit b: 0") == "1a 2a 3a"
}

test "a suit that's named = can have its own copies" {
  expect cards(small.replace("a b", "+ =") + "copies of suit =: 0") == "1+ 2+ 3+"
}

test "any name that can be listed can be given its own copies" {
  mark = Char(u8(each(33..=126)))
  name = each("{mark}", "x{mark}", "{mark}x", "1{mark}00")
  text = "suits: {name} other\nranks: {name} other\nhand: 1\nPair = set 2\n"
  if complaint(text) != "accepted" { return }

  expect parse(text + "copies of rank {name}: 0").deck.map(card => card.rank) == [1, 1]
  expect parse(text + "copies of suit {name}: 0").deck.map(card => card.suit) == [1, 1]
  expect parse(text + "copies of card {name} {name}: 3").deck.size == 6
}

expect parse(small + "copies of a card = suited set 2").combinations[1].name == "copies of a card"

test "jokers come after the other cards, and no \"copies\" line affects them" {
  expect cards(small + "jokers: 2\ncopies: 0\ncopies of rank 3: 1") == "3a 3b Joker Joker"
  expect parse(small + "jokers: 0") == parse(small)
  expect parse(small.replace("hand: 2", "hand: 8") + "jokers: 2").hand_size == 8
  expect parse(small + "jokers: 65529").deck.size == max_deck_size
}

fn wild_cards(text: Str) -> Text {
  game = parse(text)
  game.deck.filter(card => game.is_wild(card)).map(card => game.card_name(card)).join(" ")
}

test "\"wild\" lines make every copy of their cards wild, and may overlap" {
  expect wild_cards(small) == ""
  expect wild_cards(small + "wild: rank 2\ncopies of suit a: 2") == "2a 2a 2b"
  expect wild_cards(small + "wild: suit b\ncopies of card 2 b: 0\njokers: 1") == "1b 3b Joker"
  expect wild_cards(small + "wild: card 1 a\nwild: rank 1\nwild: card 1 a") == "1a 1b"
  expect wild_cards(small.replace("a b", "+ =") + "wild: suit =") == "1= 2= 3="
}

test "a \"wild\" line leaves the order of the deck alone" {
  text = small + "copies of suit a: 2\njokers: 1\n"
  expect cards(text + "wild: " + each("rank 1", "rank 2", "suit a", "card 3 b")) == cards(text)
}

test "says what's wrong with the jokers" {
  for count in ["-1", "+2", "1.5", "two", "1 2", ""] {
    expect complaint(small + "jokers: {count}")
      == "5: the jokers have to be a whole number from 0 up"
  }

  for count in ["65530", "9223372036854775807", "99999999999999999999"] {
    expect complaint(small + "jokers: {count}") == "5: the deck has more than 65,535 cards"
  }

  expect complaint(small + "jokers: 2\ncopies: 0") == "5: the deck has only jokers"
  expect complaint(small + "jokers: 0\ncopies: 0") == "3: the deck has only 0 cards"
  expect complaint(small + "jokers: 1\njokers: 1") == "6: \"jokers\" is already given on line 5"
}

test "says what's wrong with a \"wild\" line" {
  for cards in ["", "2", "rank", "rank 1 2", "card 1", "jokers"] {
    expect complaint(small + "wild: {cards}")
      == "5: expected wild: \"rank R\", \"suit S\" or \"card R S\""
  }

  expect complaint(small + "wild: rank Joker\njokers: 1") == "5: \"Joker\" isn't a rank"
  expect complaint(small + "wild: card 1 c") == "5: \"c\" isn't a suit"
  expect complaint(small + "wild: rank 1\nwild: card 1 b\ncopies of suit b: 0")
    == "6: the deck has no copies of card 1 b"
}
