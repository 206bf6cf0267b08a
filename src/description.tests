import ./description/helpers { Wrong, complaint, small }
import ./game { Part, max_deck_size }

test "reads every setting, in any order" {
  game = parse(
    "\u{feff}# A comment\r\n\r\n Full  house=set 3+ set 2\r\nwrap:ace\nhand :\t5\n"
      + "ranks: 9..10 $\nsuits: Moons =\ncopies: 2\nTwins = suited  set 2"
  )

  expect game.ranks == ["9", "10", "$"]
  expect game.suits == ["Moons", "="]
  expect (game.deck.size, game.hand_size, game.wrap) == (12, 5, Wrap.ace)
  expect game.card_name(game.deck[0]) == "9-Moons"
  expect game.combinations.map(combination => combination.name) == ["Full house", "Twins"]
  expect game.combinations[0].parts
    == [Part { shape: :set, size: 3 }, Part { shape: :set, size: 2 }]
  expect game.combinations[1].parts == [Part { shape: :suited_set, size: 2 }]
}

test "accepts the largest deck and hand" {
  game = parse("suits: 1..255\nranks: 1..255\ncopies of rank 9: 3\nhand: 20\nAll = run 20")
  expect game.deck.size == max_deck_size
}

test "says what's wrong, and where" {
  wrong = each(Wrong.all)
  expect complaint(small.replace(wrong.old_text, wrong.new_text)) == wrong.complaint
}

test "says what's wrong with an added line" {
  expect complaint(small + "wrap: yes") == "5: wrap has to be no, ace or around"
  expect complaint(small + "copies: -1") == "5: the copies have to be a number from 0 to 65,535"
  expect complaint(small + "copies: 10923") == "the deck has more than 65,535 cards"
  expect complaint(small + "copies: 0") == "3: the deck has only 0 cards"
  expect complaint(small + "copies of rank a: 2") == "5: \"a\" isn't a rank"
  expect complaint(small + "copies of card 1 c: 2") == "5: \"c\" isn't a suit"
  expect complaint(small + "copies of 1: 2")
    == "5: expected copies of \"rank R\", \"suit S\" or \"card R S\""
  expect complaint(small + "Two = set 2 set 2")
    == "5: \"set 2 set 2\" isn't a part: join set N, run N, flush N, suited set N, suited run N with +"
}

test "damaged text is read or refused" (position: u8, removed: u8, inserted: Text) {
  text = small
    + "copies of card 1 a: 2\nwrap: ace\njokers: 2\nwild: card 1 a\nBig = suited run 2 + set 2"
  from = position % text.size
  to = min(from + removed % 8, text.size)
  expect not complaint("{text[..from]}{inserted}{text[to..]}").is_empty()
}
