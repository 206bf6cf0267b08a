// What a rank or a suit may be called. Anything else in a list of them is taken for a slip, since
// reading it as a name would give the odds for another deck.
must only panic explicitly

import unicode
import ./description/ranges { is_dash_or_tilde }

pub type Name = Text where is_name(it)

pub fn is_name(text: Str) -> Bool {
  chars = text.char_list()
  (is_word(chars) and not ranges.is_inside(text))
    or is_signed_number(chars)
    or (unicode.grapheme_count(text) == 1 and is_symbol_or_emoji(chars))
}

const as_emoji = '\u{fe0f}'  // Asks for the character before it to be drawn as an emoji.
const keycap = '\u{20e3}'    // Makes an emoji of the digit before it.

pub fn is_numeral(c: Char) -> Bool {
  unicode.category(c) is :decimal_number | :letter_number | :other_number
}

fn can_start_word(c: Char) -> Bool { unicode.is_letter(c) or is_numeral(c) or c is '_' | '＿' }

fn is_accent_or_joiner(c: Char) -> Bool {
  (unicode.category(c) is :nonspacing_mark | :spacing_mark | :enclosing_mark and c != keycap)
    or c is '\u{180e}' | '\u{200c}' | '\u{200d}'
}

fn is_word(chars: [Char]) -> Bool {
  first = chars.first() else return false
  can_start_word(first) and chars.all(c => can_start_word(c) or is_accent_or_joiner(c))
}

fn is_signed_number(chars: [Char]) -> Bool {
  chars.size > 1 and chars[0] is '+' | '-' and chars[1..].all(unicode.is_digit)
}

fn is_symbol(c: Char) -> Bool {
  unicode.category(c) is :math_symbol | :currency_symbol | :modifier_symbol | :other_symbol
    and not is_dash_or_tilde(c)
}

const skin_ranges: List<Int> =
  unicode.property_ranges("Emoji_Modifier_Base") else panic("Unicode has that property")

fn has_skin(c: Char) -> Bool {
  skin_ranges.chunks(2).any(range => range is [first, last] and first <= Int(c) <= last)
}

// Unicode puts a skin tone in one grapheme with whatever it follows, but it's drawn as a symbol of
// its own unless that has skin.
fn has_stray_skin_tone(grapheme: [Char]) -> Bool {
  drawn = grapheme.filter(c => c != as_emoji)
  for at in 1..drawn.size {
    if drawn[at] is '\u{1f3fb}'..='\u{1f3ff}' and not has_skin(drawn[at - 1]) { return true }
  }

  false
}

fn is_symbol_or_emoji(grapheme: [Char]) -> Bool {
  first = grapheme.first() else return false
  rest = grapheme[1..]
  match first {
    // These aren't symbols, but every other emoji starts with a symbol or is a letter.
    '0'..='9' | '#' | '*' => rest == [keycap] or rest == [as_emoji, keycap]
    '‼' | '⁉' | '〰' | '〽' => rest == [as_emoji]
    else => is_symbol(first) and not has_stray_skin_tone(grapheme)
  }
}
