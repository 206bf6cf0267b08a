import random
import ../description { parse }
import ./helpers { Wrong, complaint, small }

const accented = """
  # hand: 3
  suits: Épées b
  ranks: 1..3 K

  copies of card K Épées: 2
  hand: 2
  wrap: ace
  Pair = set 2
  # Run = run 2
  Mêlée = suited run 2 + set 2

  """

const widthless = ['\u{ad}', '\u{200b}', '\u{2060}', '\u{2063}', '\u{3164}', '\u{feff}']
const spaces = [' ', '\t', '\u{a0}', '\u{2003}', '\u{202f}', '\u{3000}']

// Returns text that looks the same, apart from the size of its gaps.
fn disguised(text: Str, seed: Int) -> Text {
  var rng = random.new(seed), retyped = ""
  for c in text.chars {
    if rng.below(8) == 0 { retyped.push_char(widthless[rng.below(widthless.size)]) }
    retyped.add(if rng.below(2) == 0 { unicode.nfd("{c}") } else { "{c}" })
    if c is ' ' | '\n' {
      retyped.push_char(spaces[rng.below(spaces.size)])

      // With nothing to join or vary, these can't be seen either.
      retyped.add(["", "", "\u{200d} ", "\u{fe0f} "][rng.below(4)])
    }
  }

  retyped
}

test "descriptions that look the same give the same game" (seed: Int) {
  expect parse(disguised(accented, seed)) == parse(accented)
}

test "descriptions that look the same have the same mistake" (seed: Int) {
  for wrong in Wrong.all {
    expect complaint(disguised(small.replace(wrong.old_text, wrong.new_text), seed))
      == wrong.complaint
  }

  expect complaint(disguised(accented + "Mêlée = run 3", seed))
    == "11: \"Mêlée\" is already given on line 10"
}

test "an odd space or an invisible character isn't a suit, and hides no comment or repeat" {
  expect parse(small.replace("a b", "a\u{a0}b")).suits == ["a", "b"]
  expect parse(small.replace("a b", "a b \u{200b}")).suits == ["a", "b"]
  expect parse(small + "\u{a0}# Run = run 2").combinations.size == 1
  expect complaint(small + "\u{feff}Pair = set 3") == "5: \"Pair\" is already given on line 4"
}

test "a name keeps the invisible characters that shape its symbols" {
  england = "🏴\u{e0067}\u{e0062}\u{e0065}\u{e006e}\u{e0067}\u{e007f}"
  suits = "♥ ♥\u{fe0f} 🧙\u{200d}♀\u{fe0f} 🏴 {england} تک\u{200c}خال"
  expect parse(small.replace("a b", suits)).suits.join(" ") == suits
}

test "a blank symbol is pointed out wherever it is, unless that's in a comment" {
  (blank, code) = each(("\u{2800}", "U+2800"), ("\u{fffc}", "U+FFFC"), ("\u{1d159}", "U+1D159"))
  inserted = each("{blank}", " {blank} ")
  text = accented + "jokers: 1\nwild: rank K\n"
  for (at, _) in unicode.char_indices(text + " ") {
    changed = "{text[..at]}{inserted}{text[at..]}"
    lines_so_far = text[..at].split('\n').list()
    if lines_so_far[lines_so_far.size - 1].starts_with("#") {
      expect parse(changed) == parse(text)
    } else {
      advice = "the line has the blank character {code} in it: retype the line without it"
      expect complaint(changed) == "{lines_so_far.size}: {advice}"
    }
  }
}

// These are all of Unicode's mandatory line breaks, other than LF and CR LF.
test "an unusual line break is pointed out after any kind of line" {
  line_break = each("\r", "\u{b}", "\u{c}", "\u{85}", "\u{2028}", "\u{2029}")
  lines = accented.lines().filter(line => not line.is_empty())
  for count in 1..=lines.size {
    expect complaint("{lines[..count].join("\n")}{line_break}copies: 2")
      == "{count}: the line has an unusual line break in it: retype that as a plain one"
  }
}

test "a line break that hides nothing is harmless" {
  expect parse("# A comment\r\r\n\u{c}\n\u{c}# A new page\u{2028} \n" + small) == parse(small)
}
