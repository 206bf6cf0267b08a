import ./characters { chars_with }
import ./description { parse }
import ./description/helpers { small }

test "a card has no dash if each suit is one symbol, however many bytes that takes" {
  game = parse(small.replace("a b", "♠ ♥\u{fe0f}"))
  expect game.deck[..2].map(card => game.card_name(card)) == ["1♠", "1♥\u{fe0f}"]
}

fn numbers_in(text: Str, numerals: Set<Char>) -> List<Text> {
  unicode
    .split_where(text, c => not numerals.has(c))
    .filter(run => not run.is_empty())
    .map(run => "{run}")
}

test "a card shows the numbers in its rank and its suit, and no others" (rank: u8) {
  numerals = chars_with("Number")
  (game, known) = (parse(small), Set.of(numerals))
  for suit in numerals + ['a', '♠'] {
    renamed = Game { ..game, ranks: ["{rank}", "Q", "K"], suits: ["♥", "{suit}"] }
    expect numbers_in(renamed.card_name(Card { rank: 0, suit: 1 }), known)
      == numbers_in("{rank} {suit}", known)
  }
}
