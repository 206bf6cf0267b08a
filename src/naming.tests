import ./characters { chars_with }

fn are_names(list: Str) -> Bool { list.words().all(is_name) }

fn has_no_name(list: Str) -> Bool { not list.words().any(is_name) }

test "a word has letters, numerals and underscores, in any script" {
  expect are_names("Queen 10 Épées 萬 Red_Dragon 赤＿龍 _ 2A Ⅻ ½ ٣ हुकुम โพดำ ハート")
  expect are_names("E\u{301}pe\u{301}es تک\u{200c}خال ශ්\u{200d}රී ᠬᠠᠷ\u{180e}ᠠ 葛\u{e0100}")
  expect has_no_name("Jack-o C# 6|6 1:00 1.5 1/2 Jack's 7♠ $5 \u{301}a \u{200d}a")
  expect not is_name("") and not is_name("a b")
}

test "a signed number is a plain sign and then digits" {
  expect are_names("-1 +2 -0 +007 -٣ -99999999999999999999")
  expect has_no_name("- −1 –1 ＋2 ±1 --1 +-1 1- 1+ -1.5 -1a -a -½ -1_000")
}

const pictures: List<Text> = [
  "♠",
  "☾",
  "$",
  "=",
  "=\u{338}",
  "♥\u{fe0f}",
  "🇫🇷",
  "👍🏽",
  "☝\u{fe0f}🏽",
  "🏽",
  "🧙\u{200d}♀\u{fe0f}",
  "🧑🏻\u{200d}🤝\u{200d}🧑🏿",
  "🏴\u{e0067}\u{e0062}\u{e0065}\u{e006e}\u{e0067}\u{e007f}",
  "7\u{fe0f}\u{20e3}",
  "*\u{20e3}",
  "‼\u{fe0f}",
]

test "a symbol or an emoji is a name only by itself" {
  picture = each(pictures)
  expect is_name(picture)
  expect has_no_name("a{picture} {picture}a 1{picture} {picture}1 -{picture}")
  for other in pictures { expect not is_name(picture + other) }
}

test "a character is a name just if it's a letter, a numeral, an underscore or a symbol" {
  allowed = Set.of(chars_with("L") + chars_with("N") + chars_with("S") + ['_', '＿'])
  dashes_and_tildes = Set.of(chars_with("Dash") + "˗~～∼∽˜˷".char_list())
  for code in 0..=0x10_ffff {
    c = Char.of(u32(code)) else continue
    expect is_name("{c}") == (allowed.has(c) and not dashes_and_tildes.has(c))
  }
}

test "every emoji is a name, with a skin tone too if it takes one" {
  (keys, bases) = (Set.of("0123456789#*".char_list()), Set.of(chars_with("Emoji_Modifier_Base")))
  for c in chars_with("Emoji") {
    expect is_name(if keys.has(c) { "{c}\u{fe0f}\u{20e3}" } else { "{c}\u{fe0f}" })
    for tone in chars_with("Emoji_Modifier") { expect is_name("{c}{tone}") == bases.has(c) }
  }
}
