// Reads the lists of suits and ranks, and advises on the slips that are common in them.
must only panic explicitly

import unicode
import ../game { Names, Shape, max_names }
import ../naming { Name, is_name }
import ./entries { Entries, Entry, Mistake, exception_start, setting_names }
import ./ranges { Ends, Range }

fn wrong_name_count(entry: Entry) -> Mistake {
  entry.mistake("there have to be from 1 to {max_names} {entry.key}")
}

fn refuse_count(entry: Entry) {
  digits = ranges.as_count(entry.value) else return
  count = digits.parse_digits(10) else fail wrong_name_count(entry)
  if not (1 <= count <= max_names) { fail wrong_name_count(entry) }
  if count > 1 {
    fail entry.mistake("list the {entry.key} by name, or number them as 1..{count}")
  }
}

// Returns none unless the words start as a setting does, or have the "=" of a combination.
fn joined_line_advice(words: [Str]) -> Text? {
  text = words.first_items(4).join(" ")
  (key, value) = text.cut(':')
  if text.starts_with(exception_start) or (value is not none and setting_names.has(key.trim())) {
    return "a setting needs a line of its own"
  }

  parts = try text.cut('=').1
  if not Shape.all.any(shape => parts.trim().starts_with("{shape.words} ")) { return none }
  "a combination needs a line of its own"
}

// Returns none unless the words start with a comma, a comment or another line.
fn stray_text_advice(words: [Str]) -> Text? {
  word = try words.first()
  if unicode.nfkc(word).char_list().any(c => c is ',' | '、' | '،') {
    return "separate the names by spaces, without commas"
  }

  if word.starts_with("#") { return "a comment needs a line of its own" }
  joined_line_advice(words)
}

// It only advises a range that `expand` accepts.
fn range_advice(typed: Str, ends: Ends?) -> Text {
  match ends {
    some(Ends { first, last }) if 0 <= last - first < max_names => {
      "write the range {typed} as {first}..{last}"
    }
    some(Ends { first, last }) if 0 <= first - last < max_names => {
      "write the range {typed} upward, as {last}..{first}"
    }
    else => "the range {typed} is too large: a list has up to {max_names} names"
  }
}

// Returns the names that a word stands for: "1..3" is 1, 2 and 3, and a word that doesn't start a
// range is itself.
fn expand(entry: Entry, word: Str, range: Range?) -> List<Text> {
  found = range else return [word]
  advice: Text = match found {
    :well_formed(Ends { first, last }) if first <= last => {
      if last - first >= max_names { fail wrong_name_count(entry) }
      return List.filled_by(last - first + 1, step => "{first + step}")
    }
    :well_formed(_) => "the range {word} has to go upward"
    :mistyped(typed, ends) => range_advice(typed, ends)
    :signed(typed) => "a range can't have a sign: in place of {typed}, list the names one by one"
    :bad_ends => "\"{word}\" isn't a range of numbers, such as 1..9"
    :ellipsis => "write a range with two dots, such as 1..9"
  }

  fail entry.mistake(advice)
}

// A list of suits or ranks, with its ranges written out. Its words may not all be names.
type Words = List<Text> where 1 <= it.size <= max_names

fn read_list(entry: Entry) -> Words {
  refuse_count(entry)

  var names = Set<Text>()
  words = entry.value.words().list()
  for at, word in words {
    if stray_text_advice(words[at..]) is some(advice) { fail entry.mistake(advice) }

    for name in expand(entry, word, ranges.at_start(words[at..])) {
      // In "a / b / c", the mistake is that "/" isn't a name.
      if names.has(name) and is_name(name) { fail entry.mistake("\"{name}\" is listed twice") }
      if names.size == max_names { fail wrong_name_count(entry) }
      names.add(name)
    }
  }

  Words.of(names.keys()) else fail wrong_name_count(entry)
}

const name_rule = "use a word of letters, numerals and underscores, one symbol or emoji"
  + " (not punctuation, a dash or a tilde), or a signed number"

fn read_names(entry: Entry, words: Words) -> Names {
  words.map(word => {
    Name.of(word) else fail entry.mistake("\"{word}\" can't be a name: {name_rule}")
  })
}

// Both lists are read before any name is tested, so that a slip keeps its own advice. Then the
// first wrong name in the description is the one that's pointed out.
pub fn read_suits_and_ranks(entries: Entries) -> (Names, Names) {
  suit_entry = entries.required("suits")
  suit_words = read_list(suit_entry)
  rank_entry = entries.required("ranks")
  rank_words = read_list(rank_entry)
  if rank_entry.line < suit_entry.line {
    ranks = read_names(rank_entry, rank_words)
    return (read_names(suit_entry, suit_words), ranks)
  }

  (read_names(suit_entry, suit_words), read_names(rank_entry, rank_words))
}
