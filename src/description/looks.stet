// A line is read as it looks. This leaves out what can't be seen, and knows the characters that
// would make a line look like another.
must only panic explicitly

import unicode

// Joiners, variation selectors and tags can't be seen, but they change how an emoji or a letter
// beside them is drawn.
fn is_shaping(c: Char) -> Bool {
  unicode.category(c) == :nonspacing_mark
    or c is '\u{180e}' | '\u{200c}' | '\u{200d}' | '\u{e0020}'..='\u{e007f}'
}

// Leaves out the characters that make no difference to how a word looks.
fn visible_word(word: Str) -> Text {
  (_, rest) = unicode.split_prefix_where(word, unicode.is_default_ignorable)
  can_be_shaped = rest.char_list().any(c => c > '~' and not unicode.is_default_ignorable(c))
  var visible = ""
  for c in rest.chars {
    if not unicode.is_default_ignorable(c) or (can_be_shaped and is_shaping(c)) {
      visible.push_char(c)
    }
  }

  unicode.nfc(visible)
}

// Returns the words that a designer sees in a line, with one space between them.
pub fn as_seen(line: Str) -> Text {
  unicode.words(line).map(visible_word).filter(word => not word.is_empty()).join(" ")
}

// An editor may show any of these as the end of a line, though only LF ends one here.
pub fn is_line_break(c: Char) -> Bool {
  c is '\u{b}' | '\u{c}' | '\r' | '\u{85}' | '\u{2028}' | '\u{2029}'
}

// Unicode classes these as symbols, but they're drawn as nothing.
pub fn is_blank_symbol(c: Char) -> Bool { c is '\u{2800}' | '\u{fffc}' | '\u{1d159}' }
