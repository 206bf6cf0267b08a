import unicode
import ./characters { chars_with }
import ./description/helpers { Wrong, complaint, small }

fn cards(text: Str) -> Text {
  game = parse(text)
  game.deck.map(card => game.card_name(card)).join(" ")
}

test "reads every setting, in any order" {
  game = parse(
    "\u{feff}# A comment\r\n\r\n Full  house=set 3+ set 2\r\nwrap:ace\nhand :\t5\n"
      + "ranks: 9..10 $\nsuits: Moons =\ncopies: 2\nTwins = suited  set 2"
  )

  expect game.ranks == ["9", "10", "$"]
  expect game.suits == ["Moons", "="]
  expect (game.deck.size, game.hand_size, game.wrap) == (12, 5, Wrap.ace)
  expect game.card_name(game.deck[0]) == "9-Moons"
  expect game.combinations.map(combination => combination.name) == ["Full house", "Twins"]
  expect game.combinations[0].parts
    == [Part { shape: :set, size: 3 }, Part { shape: :set, size: 2 }]
  expect game.combinations[1].parts == [Part { shape: :suited_set, size: 2 }]
}

test "by default there's one of each card, and runs don't wrap" {
  expect cards(small) == "1a 1b 2a 2b 3a 3b"
  expect parse(small).wrap == :no
}

test "a card has no dash if each suit is one symbol, however many bytes that takes" {
  expect cards(small.replace("a b", "♠ ♥\u{fe0f}")).starts_with("1♠ 1♥\u{fe0f} ")
}

test "the last \"copies of\" line that covers a card decides" {
  expect cards(small + "copies of rank 2: 0\ncopies: 2") == "1a 1a 1b 1b 3a 3a 3b 3b"
  expect cards(small + "copies of suit b: 0\ncopies of card 3 b: 2") == "1a 2a 3a 3b 3b"
  expect cards(small + "copies of card 3 b: 2\ncopies of suit b: 0") == "1a 2a 3a"
}

test "a suit that's named = can have its own copies" {
  expect cards(small.replace("a b", "+ =") + "copies of suit =: 0") == "1+ 2+ 3+"
}

test "any name that can be listed can be given its own copies" {
  mark = Char(u8(each(33..=126)))
  name = each("{mark}", "x{mark}", "{mark}x", "1{mark}00")
  text = "suits: {name} other\nranks: {name} other\nhand: 1\nPair = set 2\n"
  if complaint(text) != "accepted" { return }

  expect parse(text + "copies of rank {name}: 0").deck.map(card => card.rank) == [1, 1]
  expect parse(text + "copies of suit {name}: 0").deck.map(card => card.suit) == [1, 1]
  expect parse(text + "copies of card {name} {name}: 3").deck.size == 6
}

expect parse(small + "copies of a card = suited set 2").combinations[1].name == "copies of a card"

test "jokers come after the other cards, and no \"copies\" line affects them" {
  expect cards(small + "jokers: 2\ncopies: 0\ncopies of rank 3: 1") == "3a 3b Joker Joker"
  expect parse(small + "jokers: 0") == parse(small)
  expect parse(small.replace("hand: 2", "hand: 8") + "jokers: 2").hand_size == 8
  expect parse(small + "jokers: 65529").deck.size == max_deck_size
}

fn wild_cards(text: Str) -> Text {
  game = parse(text)
  game.deck.filter(card => game.is_wild(card)).map(card => game.card_name(card)).join(" ")
}

test "\"wild\" lines make every copy of their cards wild, and may overlap" {
  expect wild_cards(small) == ""
  expect wild_cards(small + "wild: rank 2\ncopies of suit a: 2") == "2a 2a 2b"
  expect wild_cards(small + "wild: suit b\ncopies of card 2 b: 0\njokers: 1") == "1b 3b Joker"
  expect wild_cards(small + "wild: card 1 a\nwild: rank 1\nwild: card 1 a") == "1a 1b"
  expect wild_cards(small.replace("a b", "+ =") + "wild: suit =") == "1= 2= 3="
}

test "says what's wrong with the jokers" {
  for count in ["-1", "+2", "1.5", "two", "1 2", ""] {
    expect complaint(small + "jokers: {count}")
      == "5: the jokers have to be a whole number from 0 up"
  }

  for count in ["65530", "9223372036854775807", "99999999999999999999"] {
    expect complaint(small + "jokers: {count}") == "5: the deck has more than 65,535 cards"
  }

  expect complaint(small + "jokers: 2\ncopies: 0") == "5: the deck has only jokers"
  expect complaint(small + "jokers: 0\ncopies: 0") == "3: the deck has only 0 cards"
  expect complaint(small + "jokers: 1\njokers: 1") == "6: \"jokers\" is already given on line 5"
}

test "says what's wrong with a \"wild\" line" {
  for cards in ["", "2", "rank", "rank 1 2", "card 1", "jokers"] {
    expect complaint(small + "wild: {cards}")
      == "5: expected wild: \"rank R\", \"suit S\" or \"card R S\""
  }

  expect complaint(small + "wild: rank Joker\njokers: 1") == "5: \"Joker\" isn't a rank"
  expect complaint(small + "wild: card 1 c") == "5: \"c\" isn't a suit"
  expect complaint(small + "wild: rank 1\nwild: card 1 b\ncopies of suit b: 0")
    == "6: the deck has no copies of card 1 b"
}

const too_hard =
  "1: with wild cards, a mix can have at most 1,000,000 ways to place its parts: use fewer parts"

fn mix_complaint(parts: Str, deck: Str) -> Text { complaint("Mix = {parts}\nhand: 20\n{deck}") }

test "a mix with too many ways to place its parts is refused, if any card is wild" {
  (parts, deck) = ("suited set 2 + run 2", "suits: 1..100\nranks: 1..100\nwrap: around\n")
  expect mix_complaint(parts, deck + "jokers: 1") == "accepted"

  larger = deck.replace("suits: 1..100", "suits: 1..101")
  expect mix_complaint(parts, larger) == "accepted"
  expect mix_complaint(parts, larger + each("jokers: 1", "wild: card 1 1")) == too_hard
}

test "equal parts count once, and sets and flushes only if a suit lacks a rank" {
  deck = "suits: a b c d\nranks: 1..13\njokers: 2\n"
  twins = "suited set 2 + ".repeat(4)
  expect mix_complaint(twins + "flush 5", deck + "copies of rank 3: 0") == "accepted"
  expect mix_complaint(twins + "set 3", deck) == "accepted"
  expect mix_complaint(twins + "set 3", deck + "copies of card 3 a: 0") == too_hard
  expect mix_complaint("suited set 3 + " + "suited set 2 + ".repeat(3) + "flush 5", deck)
    == too_hard
}

test "the limit doesn't apply to one kind of part, or to a mix that can't fit" {
  deck = "suits: 1..255\nranks: 1..255\njokers: 2\ncopies of rank 9: 0"
  twins = "suited set 2 + ".repeat(9)
  expect mix_complaint(twins + "suited set 2", deck) == "accepted"
  expect mix_complaint(twins + "suited set 2 + suited run 20 + run 20", deck) == too_hard
  expect mix_complaint(twins + "suited set 3 + run 2", deck) == "accepted"
}

const sample_decks = embed "../decks/"

test "the sample decks are within the limit, with four jokers or their lowest rank wild" {
  for (_, bytes) in sample_decks {
    text = bytes.utf8_lossy().lines().filter(line => not line.starts_with("jokers")).join("\n")
    expect complaint(text + "\njokers: 4") == "accepted"
    expect complaint(text + "\nwild: rank {parse(text).ranks[0]}") == "accepted"
  }
}

test "accepts the largest deck and hand" {
  game = parse("suits: 1..255\nranks: 1..255\ncopies of rank 9: 3\nhand: 20\nAll = run 20")
  expect game.deck.size == max_deck_size
}

test "says what's wrong, and where" {
  wrong = each(Wrong.all)
  expect complaint(small.replace(wrong.old_text, wrong.new_text)) == wrong.complaint
}

test "says what's wrong with an added line" {
  expect complaint(small + "wrap: yes") == "5: wrap has to be no, ace or around"
  expect complaint(small + "copies: -1") == "5: the copies have to be a number from 0 to 65,535"
  expect complaint(small + "copies: 10923") == "the deck has more than 65,535 cards"
  expect complaint(small + "copies: 0") == "3: the deck has only 0 cards"
  expect complaint(small + "copies of rank a: 2") == "5: \"a\" isn't a rank"
  expect complaint(small + "copies of card 1 c: 2") == "5: \"c\" isn't a suit"
  expect complaint(small + "copies of 1: 2")
    == "5: expected copies of \"rank R\", \"suit S\" or \"card R S\""
  expect complaint(small + "Two = set 2 set 2")
    == "5: \"set 2 set 2\" isn't a part: join set N, run N, flush N, suited set N, suited run N with +"
}

fn numbers_in(text: Str, numerals: Set<Char>) -> List<Text> {
  unicode
    .split_where(text, c => not numerals.has(c))
    .filter(run => not run.is_empty())
    .map(run => "{run}")
}

test "a card shows the numbers in its rank and its suit, and no others" (rank: u8) {
  numerals = chars_with("Number")
  (game, known) = (parse(small), Set.of(numerals))
  for suit in numerals + ['a', '♠'] {
    renamed = Game { ..game, ranks: ["{rank}", "Q", "K"], suits: ["♥", "{suit}"] }
    expect numbers_in(renamed.card_name(Card { rank: 0, suit: 1 }), known)
      == numbers_in("{rank} {suit}", known)
  }
}

test "damaged text is read or refused" (position: u8, removed: u8, inserted: Text) {
  text = small
    + "copies of card 1 a: 2\nwrap: ace\njokers: 2\nwild: card 1 a\nBig = suited run 2 + set 2"
  from = position % text.size
  to = min(from + removed % 8, text.size)
  expect not complaint("{text[..from]}{inserted}{text[to..]}").is_empty()
}
