import ../characters { chars_with }
import ../description { parse }
import ./helpers { complaint, small }

fn is_refused(text: Str, line: Int, name: Str) -> Bool {
  complaint(text).starts_with("{line}: \"{name}\" can't be a name: ")
}

table Word  | text: Str | is_allowed: Bool {
  word      | "Épées"   | true
  numeral   | "Ⅻ"       | true
  symbol    | "$"       | true
  emoji     | "👍🏽"      | true
  signed    | "-1"      | true
  hyphened  | "Jack-o"  | false
  sharp     | "C#"      | false
  domino    | "6|6"     | false
  time      | "1:00"    | false
  symbols   | "♠♥"      | false
  ampersand | "&"       | false
  tilde     | "~"       | false
}

test "lists are read as they're written, or else their first wrong name is pointed out" (
  upper: List<Word>,
  lower: List<Word>,
  has_ranks_first: Bool,
) {
  // A wrong name may be repeated, as a mark between the names would be.
  lists = [upper, lower].map(drawn => {
    var words = List<Word>()
    for word in drawn.first_items(5) {
      if not word.is_allowed or not words.has(word) { words.push(word) }
    }

    words
  })

  lines = lists.map(words => "x" + words.map(word => " {word.text}").join(""))
  (first, second) = if has_ranks_first { ("ranks", "suits") } else { ("suits", "ranks") }
  text = "{first}: {lines[0]}\n{second}: {lines[1]}\nhand: 1\nPair = set 2"
  for index, words in lists {
    wrong = words.first_where(word => not word.is_allowed) else continue
    expect is_refused(text, index + 1, wrong.text)
    return
  }

  game = parse(text)
  for index, names in (if has_ranks_first {
    [game.ranks, game.suits]
  } else {
    [game.suits, game.ranks]
  }) {
    expect names.join(" ") == lines[index]
  }
}

test "names that only look like a setting or a slip are read" {
  names = each("< > = runes hand copies set", "SHDC")
  expect parse(small.replace("a b", names)).suits.join(" ") == names
  expect parse(small.replace("1..3", names)).ranks.join(" ") == names
}

test "a wrong name that isn't a range or a setting is pointed out as a name" {
  (names, wrong) = each(
    ("1- 1 1+ 2- 2", "1-"),
    ("1 + - 2", "-"),
    ("9 - x", "-"),
    ("1.5 1/2 6|6", "1.5"),
    ("Jack–o 2-a", "Jack–o"),
    ("1 ~ + 2", "~"),
    ("1:00 2:00 < > = runes hand copies set", "1:00"),
    ("J / Q / K", "/"),
  )

  expect is_refused(small.replace("1..3", names), 2, wrong)
}

test "no punctuation or symbol runs names together, and no punctuation is a name" {
  symbols = Set.of(chars_with("S"))
  for mark in chars_with("P") + chars_with("S") {
    if mark is '_' | '＿' { continue }
    var slips: List<Text> = ["J{mark}A", "J{mark}", "{mark}A", "♠{mark}", "{mark}{mark}{mark}"]
    if not symbols.has(mark) { slips.push("{mark}") }
    for slip in slips {
      expect complaint(small.replace("a b", "a {slip} b")).starts_with("1: ")
      expect complaint(small.replace("1..3", "1..3 {slip}")).starts_with("2: ")
    }
  }
}

test "a slip keeps its advice after a wrong name, on its line or the one before" {
  slip = each("2-10", "2 - 10", "2…10", "2..K", "K, A", "# four", "hand: 2", "Jack's pair = set 2")
  advice = complaint(small.replace("1..3", slip))
  expect advice.starts_with("2: ") and not advice.contains("can't be a name")
  expect complaint(small.replace("1..3", "J-A {slip}")) == advice
  expect complaint(small.replace("1..3", slip).replace("a b", "a & b")) == advice
}

test "a wrong name is pointed out before the mistakes that follow from it" {
  text = small.replace("a b", "♠♥♦♣")
  expect is_refused(text.replace("hand: 2", "hand: 5"), 1, "♠♥♦♣")
  expect is_refused(text + "copies of suit ♠: 2", 1, "♠♥♦♣")
}

test "a setting on the line of the suits isn't more suits" {
  expect complaint(small.replace("a b", "a b copies: 2")) == "1: a setting needs a line of its own"
}

test "two lines that are run together are pointed out" {
  lines: List<Text> = [
    "suits: a b",
    "ranks: J Q K",
    "copies: 2",
    "copies of card K a: 3",
    "copies of rank Q: 1",
    "hand: 4",
    "wrap: ace",
    "jokers: 2",
    "wild: rank J",
    "Pair = set 2",
    "Long run = suited run 3",
  ]

  expect complaint(lines.join("\n")) == "accepted"
  (first, second) = (each(lines), each(lines))
  if first == second { return }
  others = lines.filter(line => line != first and line != second).join("\n")
  for gap in [" ", "; "] {
    for added in [
      second,
      second.replace(": ", ":").replace(" = ", "="),
      second.replace(": ", " : "),
    ] {
      expect complaint("{first}{gap}{added}\n{others}") != "accepted"
    }
  }
}
