import unicode
import ./characters { chars_with }
import ./description/helpers { Wrong, complaint, small }
import ./description/looks { as_seen }

fn cards(text: Str) -> Text {
  game = parse(text)
  game.deck.map(card => game.card_name(card)).join(" ")
}

test "reads every setting, in any order" {
  game = parse(
    "\u{feff}# A comment\r\n\r\n Full  house=set 3+ set 2\r\nwrap:ace\nhand :\t5\n"
      + "ranks: 9..10 $\nsuits: Moons =\ncopies: 2\nTwins = suited  set 2"
  )

  expect game.ranks == ["9", "10", "$"]
  expect game.suits == ["Moons", "="]
  expect (game.deck.size, game.hand_size, game.wrap) == (12, 5, Wrap.ace)
  expect game.card_name(game.deck[0]) == "9-Moons"
  expect game.combinations.map(combination => combination.name) == ["Full house", "Twins"]
  expect game.combinations[0].parts
    == [Part { shape: :set, size: 3 }, Part { shape: :set, size: 2 }]
  expect game.combinations[1].parts == [Part { shape: :suited_set, size: 2 }]
}

test "by default there's one of each card, and runs don't wrap" {
  expect cards(small) == "1a 1b 2a 2b 3a 3b"
  expect parse(small).wrap == :no
}

test "a card has no dash if each suit is one symbol, however many bytes that takes" {
  expect cards(small.replace("a b", "♠ ♥\u{fe0f}")).starts_with("1♠ 1♥\u{fe0f} ")
}

test "the last \"copies of\" line that covers a card decides" {
  expect cards(small + "copies of rank 2: 0\ncopies: 2") == "1a 1a 1b 1b 3a 3a 3b 3b"
  expect cards(small + "copies of suit b: 0\ncopies of card 3 b: 2") == "1a 2a 3a 3b 3b"
  expect cards(small + "copies of card 3 b: 2\ncopies of suit b: 0") == "1a 2a 3a"
}

test "a suit that's named = can have its own copies" {
  expect cards(small.replace("a b", "+ =") + "copies of suit =: 0") == "1+ 2+ 3+"
}

test "any name that can be listed can be given its own copies" {
  mark = Char(u8(each(33..=126)))
  name = each("{mark}", "x{mark}", "{mark}x", "1{mark}00")
  text = "suits: {name} other\nranks: {name} other\nhand: 1\nPair = set 2\n"
  if complaint(text) != "accepted" { return }

  expect parse(text + "copies of rank {name}: 0").deck.map(card => card.rank) == [1, 1]
  expect parse(text + "copies of suit {name}: 0").deck.map(card => card.suit) == [1, 1]
  expect parse(text + "copies of card {name} {name}: 3").deck.size == 6
}

expect parse(small + "copies of a card = suited set 2").combinations[1].name == "copies of a card"

test "jokers come after the other cards, and no \"copies\" line affects them" {
  expect cards(small + "jokers: 2\ncopies: 0\ncopies of rank 3: 1") == "3a 3b Joker Joker"
  expect parse(small + "jokers: 0") == parse(small)
  expect parse(small.replace("hand: 2", "hand: 8") + "jokers: 2").hand_size == 8
  expect parse(small + "jokers: 65529").deck.size == max_deck_size
}

fn wild_cards(text: Str) -> Text {
  game = parse(text)
  game.deck.filter(card => game.is_wild(card)).map(card => game.card_name(card)).join(" ")
}

test "\"wild\" lines make every copy of their cards wild, and may overlap" {
  expect wild_cards(small) == ""
  expect wild_cards(small + "wild: rank 2\ncopies of suit a: 2") == "2a 2a 2b"
  expect wild_cards(small + "wild: suit b\ncopies of card 2 b: 0\njokers: 1") == "1b 3b Joker"
  expect wild_cards(small + "wild: card 1 a\nwild: rank 1\nwild: card 1 a") == "1a 1b"
  expect wild_cards(small.replace("a b", "+ =") + "wild: suit =") == "1= 2= 3="
}

test "says what's wrong with the jokers" {
  for count in ["-1", "+2", "1.5", "two", "1 2", ""] {
    expect complaint(small + "jokers: {count}")
      == "5: the jokers have to be a whole number from 0 up"
  }

  for count in ["65530", "9223372036854775807", "99999999999999999999"] {
    expect complaint(small + "jokers: {count}") == "5: the deck has more than 65,535 cards"
  }

  expect complaint(small + "jokers: 2\ncopies: 0") == "5: the deck has only jokers"
  expect complaint(small + "jokers: 0\ncopies: 0") == "3: the deck has only 0 cards"
  expect complaint(small + "jokers: 1\njokers: 1") == "6: \"jokers\" is already given on line 5"
}

test "says what's wrong with a \"wild\" line" {
  for cards in ["", "2", "rank", "rank 1 2", "card 1", "jokers"] {
    expect complaint(small + "wild: {cards}")
      == "5: expected wild: \"rank R\", \"suit S\" or \"card R S\""
  }

  expect complaint(small + "wild: rank Joker\njokers: 1") == "5: \"Joker\" isn't a rank"
  expect complaint(small + "wild: card 1 c") == "5: \"c\" isn't a suit"
  expect complaint(small + "wild: rank 1\nwild: card 1 b\ncopies of suit b: 0")
    == "6: the deck has no copies of card 1 b"
}

const too_hard =
  "1: with wild cards, a mix can have at most 1,000,000 ways to place its parts: use fewer parts"

fn mix_complaint(parts: Str, deck: Str) -> Text { complaint("Mix = {parts}\nhand: 20\n{deck}") }

test "a mix with too many ways to place its parts is refused, if any card is wild" {
  (parts, deck) = ("suited set 2 + run 2", "suits: 1..100\nranks: 1..100\nwrap: around\n")
  expect mix_complaint(parts, deck + "jokers: 1") == "accepted"

  larger = deck.replace("suits: 1..100", "suits: 1..101")
  expect mix_complaint(parts, larger) == "accepted"
  expect mix_complaint(parts, larger + each("jokers: 1", "wild: card 1 1")) == too_hard
}

test "equal parts count once, and sets and flushes only if a suit lacks a rank" {
  deck = "suits: a b c d\nranks: 1..13\njokers: 2\n"
  twins = "suited set 2 + ".repeat(4)
  expect mix_complaint(twins + "flush 5", deck + "copies of rank 3: 0") == "accepted"
  expect mix_complaint(twins + "set 3", deck) == "accepted"
  expect mix_complaint(twins + "set 3", deck + "copies of card 3 a: 0") == too_hard
  expect mix_complaint("suited set 3 + " + "suited set 2 + ".repeat(3) + "flush 5", deck)
    == too_hard
}

test "the limit doesn't apply to one kind of part, or to a mix that can't fit" {
  deck = "suits: 1..255\nranks: 1..255\njokers: 2\ncopies of rank 9: 0"
  twins = "suited set 2 + ".repeat(9)
  expect mix_complaint(twins + "suited set 2", deck) == "accepted"
  expect mix_complaint(twins + "suited set 2 + suited run 20 + run 20", deck) == too_hard
  expect mix_complaint(twins + "suited set 3 + run 2", deck) == "accepted"
}

const sample_decks = embed "../decks/"

test "the sample decks are within the limit, with four jokers or their lowest rank wild" {
  for (_, bytes) in sample_decks {
    text = bytes.utf8_lossy().lines().filter(line => not line.starts_with("jokers")).join("\n")
    expect complaint(text + "\njokers: 4") == "accepted"
    expect complaint(text + "\nwild: rank {parse(text).ranks[0]}") == "accepted"
  }
}

test "accepts the largest deck and hand" {
  game = parse("suits: 1..255\nranks: 1..255\ncopies of rank 9: 3\nhand: 20\nAll = run 20")
  expect game.deck.size == max_deck_size
}

test "says what's wrong, and where" {
  wrong = each(Wrong.all)
  expect complaint(small.replace(wrong.old_text, wrong.new_text)) == wrong.complaint
}

test "says what's wrong with an added line" {
  expect complaint(small + "wrap: yes") == "5: wrap has to be no, ace or around"
  expect complaint(small + "copies: -1") == "5: the copies have to be a number from 0 to 65,535"
  expect complaint(small + "copies: 10923") == "the deck has more than 65,535 cards"
  expect complaint(small + "copies: 0") == "3: the deck has only 0 cards"
  expect complaint(small + "copies of rank a: 2") == "5: \"a\" isn't a rank"
  expect complaint(small + "copies of card 1 c: 2") == "5: \"c\" isn't a suit"
  expect complaint(small + "copies of 1: 2")
    == "5: expected copies of \"rank R\", \"suit S\" or \"card R S\""
  expect complaint(small + "Two = set 2 set 2")
    == "5: \"set 2 set 2\" isn't a part: join set N, run N, flush N, suited set N, suited run N with +"
}

test "a range that a word processor has retyped is pointed out" {
  expect complaint(small.replace("1..3", "2–10 J Q K A")) == "2: write the range 2–10 as 2..10"
  expect complaint(small.replace("1..3", "2 - 10 J Q K A")) == "2: write the range 2 - 10 as 2..10"
  expect complaint(small.replace("1..3", "2…10 J Q K A"))
    == "2: write a range with two dots, such as 1..9"
}

test "a range that's written with a tilde or a word is pointed out" {
  range = each("2～10", "2 to 10", "2 〰\u{fe0f} 10")
  expect complaint(small.replace("1..3", "{range} J Q K A"))
    == "2: write the range {range} as 2..10"
}

test "a range with signs, in other digits or with a Japanese dash is pointed out" {
  (ranks, advice) = each(
    ("-3 to 3", "a range can't have a sign: in place of -3 to 3, list the names one by one"),
    ("+1 to +9", "a range can't have a sign: in place of +1 to +9, list the names one by one"),
    ("٢ to ١٠", "write the range ٢ to ١٠ as 2..10"),
    ("２ー１０ J Q K A", "write the range ２ー１０ as 2..10"),
    ("2ｰ10 J Q K A", "write the range 2ｰ10 as 2..10"),
  )

  expect complaint(small.replace("1..3", ranks)) == "2: {advice}"
}

test "a count in place of the names is pointed out" {
  expect complaint(small.replace("a b", "7")) == "1: list the suits by name, or number them as 1..7"
  expect complaint(small.replace("1..3", "9"))
    == "2: list the ranks by name, or number them as 1..9"
}

test "a count in other digits is pointed out" {
  expect complaint(small.replace("a b", each("７", "٧", "७")))
    == "1: list the suits by name, or number them as 1..7"
}

test "a range or a count that can't be written with dots isn't given that advice" {
  expect complaint(small.replace("1..3", "9-1")) == "2: write the range 9-1 upward, as 1..9"
  expect complaint(small.replace("1..3", "1 to 300"))
    == "2: the range 1 to 300 is too large: a list has up to 255 names"
  expect complaint(small.replace("a b", "300")) == "1: there have to be from 1 to 255 suits"
}

const edge_numbers: List<Text> = [
  "0",
  "1",
  "02",
  "9",
  "254",
  "255",
  "256",
  "300",
  "9223372036854775806",
  "9223372036854775807",
  "9223372036854775808",
  "99999999999999999999",
]

// The ranks are refused, and any range that the message ends with is accepted in their place.
fn expect_sound_advice(ranks: Str) {
  message = complaint(small.replace("1..3", ranks))
  expect message.starts_with("2: ")
  if message.cut_last(' ').1 is some(advised) and advised.contains("..") {
    expect complaint(small.replace("1..3", advised)) == "accepted"
  }
}

test "the program accepts each range that it advises" {
  first = each(edge_numbers)
  if first != "1" { expect_sound_advice(first) }
  for last in edge_numbers {
    for mark in ["-", " to ", "…", "..."] { expect_sound_advice("{first}{mark}{last}") }
  }
}

test "a list of one number never gives another count of names" {
  for count in 0..=300 {
    for (what, names) in [("suits", "a b"), ("ranks", "1..3")] {
      game = parse(small.replace(names, "{count}")) catch mistake {
        expect count != 1 and mistake.message.contains(what)
        continue
      }

      expect (if what == "suits" { game.suits } else { game.ranks }).size == count
    }
  }
}

test "a list of one number is read the same in any script's digits" {
  (count, names) = (each(0, 1, 2, 7, 34, 89, 255, 256), each("a b", "1..3"))
  text = small.replace("hand: 2", "hand: 1")
  usual = complaint(text.replace(names, "{count}"))
  for digits in chars_with("Nd").chunks(10) {
    for unseen in ["", "\u{200d}", "\u{fe0f}"] {
      expect complaint(text.replace(names, in_script(count, digits) + unseen)) == usual
    }
  }
}

test "a lone numeral or signed number isn't a count" {
  name = each("七", "Ⅶ", "+7", "-٧", "⑦", "7\u{fe0f}\u{20e3}")
  expect parse(small.replace("a b", name)).suits == [name]
}

test "a number can still be the only name, or one of two" {
  expect parse(small.replace("a b", "7..7")).suits == ["7"]
  expect parse(small.replace("a b", "7 9")).suits == ["7", "9"]
}

fn advice_for(range: Str, first: Int, last: Int) -> Text {
  if (last - first).abs() >= 255 {
    "the range {range} is too large: a list has up to 255 names"
  } else if first <= last {
    "write the range {range} as {first}..{last}"
  } else {
    "write the range {range} upward, as {last}..{first}"
  }
}

test "no dash or tilde between two numbers makes a name" (first: u8, last: u8, is_doubled: Bool) {
  for dash in chars_with("Dash") + ['~', '～', '∼'] {
    for space in ["", " "] {
      range = "{first}{space}{"{dash}".repeat(1 + Int(is_doubled))}{space}{last}"
      advice = advice_for(range, first, last)
      expect complaint(small.replace("a b", range)) == "1: {advice}"
      expect complaint(small.replace("1..3", "A {range} K")) == "2: {advice}"
    }
  }
}

test "no word for a range between two numbers makes a name" (first: u8, last: u8) {
  range = "{first} {each("to", "To", "TO", "through", "thru")} {last}"
  expect complaint(small.replace("1..3", "A {range} K")) == "2: {advice_for(range, first, last)}"
}

// Writes a number in the digits of a script. Unicode lists each script's ten in order.
fn in_script(number: Int, digits: [Char]) -> Text {
  "{number}".bytes.map(byte => "{digits[byte - '0']}").join("")
}

const range_marks: List<Text> = [
  "-", "--", " - ", "–", "~", " ～ ", "to", " to ", " Thru ", "ー", "ーー", " ー ", "ー ", "ｰ",
  " ｰ ",
]

const dotted_marks: List<Text> = ["..", " .. ", "...", "…", " … ", "．．", "⋯"]

test "a range gets the same advice in any script's digits" {
  (first, last) = each((2, 10), (98, 76), (0, 345))
  for digits in chars_with("Nd")[10..].chunks(10) {
    for mark in range_marks + dotted_marks {
      for from in ["{first}", in_script(first, digits), in_script(first, digits) + "\u{200d}"] {
        range = as_seen("{from}{mark}{in_script(last, digits)}")
        expect complaint(small.replace("1..3", "A {range} K"))
          == "2: {advice_for(range, first, last)}"
      }
    }
  }
}

test "a range with a sign on either number is told to list its names" {
  (first, last) = (each("3", "-3", "+3", "-٣", "－３"), each("10", "-10", "+10", "+१०"))
  if first == "3" and last == "10" { return }
  for mark in range_marks + dotted_marks {
    range = "{first}{mark}{last}"
    advice = if range is "3--10" | "3---10" {
      advice_for(range, 3, 10)  // These hyphens are one long dash.
    } else {
      "a range can't have a sign: in place of {range}, list the names one by one"
    }

    expect complaint(small.replace("a b", "a {range} b")) == "1: {advice}"
  }
}

test "between two numbers, ー is refused wherever a dash is" {
  slip = each("2-10", "2 - 10", "2- 10", "1-2-3", "1--2-3", "２-１０JQKA", "A2-10")
  for dash in ["–", "ー", "ｰ"] {
    expect complaint(small.replace("1..3", slip.replace("-", dash))).starts_with("2: ")
  }
}

test "no ellipsis or comma is taken as part of a name" {
  (before, after) = each(("2", "10"), ("2 ", " 10"), ("2 3", " 10"), ("J ", " A"))
  for dots in ["…", "‥", "⋯", "．．"] {
    expect complaint(small.replace("1..3", "{before}{dots}{after}"))
      == "2: write a range with two dots, such as 1..9"
  }

  for comma in [",", "，", "﹐", "、", "､", "،"] {
    expect complaint(small.replace("1..3", "{before}{comma}{after}"))
      == "2: separate the names by spaces, without commas"
  }
}

fn numbers_in(text: Str, numerals: Set<Char>) -> List<Text> {
  unicode
    .split_where(text, c => not numerals.has(c))
    .filter(run => not run.is_empty())
    .map(run => "{run}")
}

test "a card shows the numbers in its rank and its suit, and no others" (rank: u8) {
  numerals = chars_with("Number")
  (game, known) = (parse(small), Set.of(numerals))
  for suit in numerals + ['a', '♠'] {
    renamed = Game { ..game, ranks: ["{rank}", "Q", "K"], suits: ["♥", "{suit}"] }
    expect numbers_in(renamed.card_name(Card { rank: 0, suit: 1 }), known)
      == numbers_in("{rank} {suit}", known)
  }
}

test "names that only look like a range or a setting are read" {
  names = each("-2 -1 0", "0 -1 -2", "1 + 2", "< > = runes hand copies set", "to fro 1")
  expect parse(small.replace("1..3", names)).ranks.join(" ") == names
}

test "numbers that aren't a range, and words with ー, are names" {
  names =
    each("-1 0 +2", "2 -10", "٢ -١٠ to", "エース ー 2ー ー2 Aー2 2ーA", "０ ー１ ー２", "-1 + +1")
  expect parse(small.replace("1..3", names)).ranks.join(" ") == names
}

expect parse(small.replace("a b", "SHDC")).suits == ["SHDC"]
expect parse(small.replace("1..3", "2 -10 J to A")).ranks == ["2", "-10", "J", "to", "A"]

fn is_refused(text: Str, line: Int, name: Str) -> Bool {
  complaint(text).starts_with("{line}: \"{name}\" can't be a name: ")
}

test "a wrong name that isn't a range or a setting is pointed out as a name" {
  (names, wrong) = each(
    ("1- 1 1+ 2- 2", "1-"),
    ("1 + - 2", "-"),
    ("9 - x", "-"),
    ("1.5 1/2 6|6", "1.5"),
    ("Jack–o 2-a", "Jack–o"),
    ("1 ~ + 2", "~"),
    ("1:00 2:00 < > = runes hand copies set", "1:00"),
    ("J / Q / K", "/"),
  )

  expect is_refused(small.replace("1..3", names), 2, wrong)
}

test "a slip keeps its advice after a wrong name, on its line or the one before" {
  slip = each("2-10", "2 - 10", "2…10", "2..K", "K, A", "# four", "hand: 2", "Jack's pair = set 2")
  advice = complaint(small.replace("1..3", slip))
  expect advice.starts_with("2: ") and not advice.contains("can't be a name")
  expect complaint(small.replace("1..3", "J-A {slip}")) == advice
  expect complaint(small.replace("1..3", slip).replace("a b", "a & b")) == advice
}

test "a wrong name is pointed out before the mistakes that follow from it" {
  text = small.replace("a b", "♠♥♦♣")
  expect is_refused(text.replace("hand: 2", "hand: 5"), 1, "♠♥♦♣")
  expect is_refused(text + "copies of suit ♠: 2", 1, "♠♥♦♣")
}

test "no punctuation or symbol runs names together, and no punctuation is a name" {
  symbols = Set.of(chars_with("S"))
  for mark in chars_with("P") + chars_with("S") {
    if mark is '_' | '＿' { continue }
    var slips: List<Text> = ["J{mark}A", "J{mark}", "{mark}A", "♠{mark}", "{mark}{mark}{mark}"]
    if not symbols.has(mark) { slips.push("{mark}") }
    for slip in slips {
      expect complaint(small.replace("a b", "a {slip} b")).starts_with("1: ")
      expect complaint(small.replace("1..3", "1..3 {slip}")).starts_with("2: ")
    }
  }
}

table Word  | text: Str | is_allowed: Bool {
  word      | "Épées"   | true
  numeral   | "Ⅻ"       | true
  symbol    | "$"       | true
  emoji     | "👍🏽"      | true
  signed    | "-1"      | true
  hyphened  | "Jack-o"  | false
  sharp     | "C#"      | false
  domino    | "6|6"     | false
  time      | "1:00"    | false
  symbols   | "♠♥"      | false
  ampersand | "&"       | false
  tilde     | "~"       | false
}

test "lists are read as they're written, or else their first wrong name is pointed out" (
  upper: List<Word>,
  lower: List<Word>,
  has_ranks_first: Bool,
) {
  // A wrong name may be repeated, as a mark between the names would be.
  lists = [upper, lower].map(drawn => {
    var words = List<Word>()
    for word in drawn.first_items(5) {
      if not word.is_allowed or not words.has(word) { words.push(word) }
    }

    words
  })

  lines = lists.map(words => "x" + words.map(word => " {word.text}").join(""))
  (first, second) = if has_ranks_first { ("ranks", "suits") } else { ("suits", "ranks") }
  text = "{first}: {lines[0]}\n{second}: {lines[1]}\nhand: 1\nPair = set 2"
  for index, words in lists {
    wrong = words.first_where(word => not word.is_allowed) else continue
    expect is_refused(text, index + 1, wrong.text)
    return
  }

  game = parse(text)
  for index, names in (if has_ranks_first {
    [game.ranks, game.suits]
  } else {
    [game.suits, game.ranks]
  }) {
    expect names.join(" ") == lines[index]
  }
}

test "a setting on the line of the suits isn't more suits" {
  expect complaint(small.replace("a b", "a b copies: 2")) == "1: a setting needs a line of its own"
}

test "two lines that are run together are pointed out" {
  lines: List<Text> = [
    "suits: a b",
    "ranks: J Q K",
    "copies: 2",
    "copies of card K a: 3",
    "copies of rank Q: 1",
    "hand: 4",
    "wrap: ace",
    "jokers: 2",
    "wild: rank J",
    "Pair = set 2",
    "Long run = suited run 3",
  ]

  expect complaint(lines.join("\n")) == "accepted"
  (first, second) = (each(lines), each(lines))
  if first == second { return }
  others = lines.filter(line => line != first and line != second).join("\n")
  for gap in [" ", "; "] {
    for added in [
      second,
      second.replace(": ", ":").replace(" = ", "="),
      second.replace(": ", " : "),
    ] {
      expect complaint("{first}{gap}{added}\n{others}") != "accepted"
    }
  }
}

test "damaged text is read or refused" (position: u8, removed: u8, inserted: Text) {
  text = small
    + "copies of card 1 a: 2\nwrap: ace\njokers: 2\nwild: card 1 a\nBig = suited run 2 + set 2"
  from = position % text.size
  to = min(from + removed % 8, text.size)
  expect not complaint("{text[..from]}{inserted}{text[to..]}").is_empty()
}
