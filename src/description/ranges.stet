// What counts as a range of numbers, or as a count, in a list of suits or ranks. Only a range such
// as "1..9" is accepted. The others have to be noticed, since "1 to 9" would pass for three names.
must only panic explicitly

import unicode

type Number = Int where it >= 0
pub data Ends { first: Number, last: Number }

pub type Range =
  | well_formed(Ends)      // "1..9"
  | mistyped(Text, Ends?)  // "1-9", "1 to 9" or "１..９", whose ends may be too long to read
  | signed(Text)           // "-3 to 3" or "-3..3"
  | bad_ends               // "2..K", or any other word with two dots in it
  | ellipsis               // "2…10", or any other word with an ellipsis in it

// The marks that may stand between a range's numbers are dots, these words, and dashes.
const dots: List<Text> = ["..", "...", "⋯"]
const range_words: List<Text> = ["to", "through", "thru"]

pub fn is_dash_or_tilde(c: Char) -> Bool {
  unicode.category(c) == :dash_punctuation
    or c is '−' | '⁻' | '₋' | '˗'
    or c is '~' | '～' | '∼' | '∽' | '⁓' | '˜' | '˷'
}

// These are letters, but the hyphen key types them in Japanese input. So between two numbers, they
// count as dashes.
fn is_long_vowel_mark(c: Char) -> Bool { c is 'ー' | 'ｰ' }

fn is_word_or_dashes(mark: Str) -> Bool {
  range_words.has(mark.lower_ascii())
    or (not mark.is_empty()
      and mark.char_list().all(c => is_dash_or_tilde(c) or is_long_vowel_mark(c)))
}

pub fn is_number(text: Str) -> Bool {
  not text.is_empty() and text.bytes.all(byte => byte.is_digit())
}

// Writes the digits of any script as 0 to 9, and leaves out what can't be seen.
fn with_plain_digits(text: Str) -> Text {
  var plain = ""
  for c in text.chars {
    if unicode.digit_value(c) is some(digit) {
      plain.add_int(digit)
    } else if not unicode.is_default_ignorable(c) {
      plain.push_char(c)
    }
  }

  plain
}

fn read_ends(from: Str, to: Str) -> Ends? {
  Ends { first: try from.parse_digits(10), last: try to.parse_digits(10) }
}

// Takes the second number's sign off what comes before its digits. In "1--9" it has none, since
// those hyphens are one long dash.
fn without_last_sign(between: Str) -> Str {
  if between.bytes.all(byte => byte == '-') { return between }
  between.strip_suffix("+") else between.trim_suffix("-")
}

// Returns none unless the text is two numbers with a mark between them. It leaves dots between
// plain numbers to `dotted_range`.
fn mistyped_range(text: Str) -> Range? {
  plain = with_plain_digits(unicode.nfkc(text))
  unsigned = plain.strip_prefix("+") else plain.trim_prefix("-")
  (from, rest) = unicode.split_prefix_where(unsigned, c => c.is_digit())
  (between, to) = unicode.split_prefix_where(rest, c => not c.is_digit())
  if not is_number(from) or not is_number(to) { return none }

  mark = without_last_sign(between)
  is_dotted = dots.has(mark.trim())
  if not is_dotted and not is_word_or_dashes(mark.trim()) { return none }
  if unsigned != plain or mark != between { return :signed(text) }
  if is_dotted and with_plain_digits(text) == text { return none }
  :mistyped(text, read_ends(from, to))
}

// Returns none unless the word has dots in it.
fn dotted_range(word: Str) -> Range? {
  if word.cut_text("..") is (from, some(to)) {
    return if read_ends(from, to) is some(ends) { :well_formed(ends) } else { :bad_ends }
  }

  plain = unicode.nfkc(word)  // This spells out an ellipsis.
  if dots.any(mark => plain.contains(mark)) { :ellipsis } else { none }
}

// How many words a range that starts with this one may take. Its mark has a space on both sides or
// on neither, since "2 -10" is two names and "2- 10" has a wrong one. But "2ー" is a name by
// itself, so "2ー 10" is a range too.
fn word_counts(first: Str) -> List<Int> {
  is_left_open = first.char_list().last() is some(last) and is_long_vowel_mark(last)
  if is_left_open { [1, 2, 3] } else { [1, 3] }
}

// Returns the range that the words start with, if they start with any.
pub fn at_start(words: [Str]) -> Range? {
  first = try words.first()
  for count in word_counts(first) {
    if count > words.size { break }
    if mistyped_range(words[..count].join(" ")) is some(range) { return range }
  }

  dotted_range(first)
}

// Whether a range hides among a word's letters, as in "A2ー10" or "1ー2ー3". Such a word isn't a
// name.
pub fn is_inside(word: Str) -> Bool {
  pieces = unicode.split_where(word, is_long_vowel_mark).filter(piece => not piece.is_empty())
  any at in 1..pieces.size {
    pieces[at - 1].char_list().last() is some(before)
      and pieces[at].char_list().first() is some(after)
      and unicode.is_digit(before)
      and unicode.is_digit(after)
  }
}

// A list that's just one number is a count: "suits: 7" almost surely means seven suits, and not one
// that's named 7. Returns its digits as 0 to 9.
pub fn as_count(list: Str) -> Text? {
  digits = with_plain_digits(list)
  if is_number(digits) { digits } else { none }
}
