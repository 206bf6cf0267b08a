// Sorts a description's lines by kind, and keeps each one's number for pointing out its mistakes.
must only panic explicitly

import unicode
import ../game { HandSize, max_hand_size }
import ./looks { as_seen, is_blank_symbol, is_line_break }

// `line` counts from 1, and is none if the mistake isn't in any one line.
pub data Mistake { line: Int?, message: Text }

// A line such as "hand: 5" or "Pair = set 2".
pub data Entry { line: Int, key: Text, value: Text }

fn Entry.new(line: Int, key: Str, value: Str) -> Entry {
  Entry { line, key: key.trim(), value: value.trim() }
}

pub fn Entry.mistake(self, take message: Text) -> Mistake { Mistake { line: @line, message } }

// The description's lines by kind. They're read afterward, so that they can come in any order.
pub data Entries {
  settings: Map<Text, Entry> = Map(),
  exceptions: List<Entry> = [],  // the "copies of" lines
  wild: List<Entry> = [],
  combinations: Map<Text, Entry> = Map(),
}

pub const setting_names: List<Text> = ["suits", "ranks", "copies", "hand", "wrap", "jokers", "wild"]
pub const exception_start = "copies of "

fn add_once(edit entries: Map<Text, Entry>, entry: Entry) {
  if entries.get(entry.key) is some(earlier) {
    fail entry.mistake("\"{entry.key}\" is already given on line {earlier.line}")
  }

  entries[entry.key] = entry
}

fn Entries.add(edit self, line: Int, typed: Str) {
  if unicode.trim(typed).char_list().any(is_line_break) {
    message = "the line has an unusual line break in it: retype that as a plain one"
    fail Mistake { line, message }
  }

  text = as_seen(typed)
  if text.is_empty() or text.starts_with("#") { return }
  if typed.char_list().any(c => c != '\t' and c.is_unsafe_to_print()) {
    fail Mistake { line, message: "the line has a control character in it" }
  }

  if typed.char_list().first_where(is_blank_symbol) is some(blank) {
    code = Int(blank).hex(4).upper_ascii()
    message = "the line has the blank character U+{code} in it: retype the line without it"
    fail Mistake { line, message }
  }

  // A "copies of" line is looked for first, since a rank or a suit may be named "=".
  if text.starts_with(exception_start) and text.cut_last(':') is (cards, some(copies)) {
    @exceptions.push(Entry.new(line, cards, copies))
  } else if text.cut('=') is (name, some(parts)) and not name.has(':') {
    add_once(edit @combinations, Entry.new(line, name, parts))
  } else if text.cut(':') is (key, some(value)) {
    entry = Entry.new(line, key, value)
    if not setting_names.has(entry.key) {
      fail entry.mistake("\"{entry.key}\" isn't a setting: try {setting_names.join(", ")}")
    }

    if entry.key == "wild" { @wild.push(entry) } else { add_once(edit @settings, entry) }
  } else {
    fail Mistake { line, message: "expected \"setting: value\" or \"Name = combination\"" }
  }
}

pub fn Entries.required(self, key: Str) -> Entry {
  @settings.get(key) else fail Mistake { line: none, message: "there's no \"{key}:\" line" }
}

pub fn read_entries(text: Str) -> Entries {
  var entries = Entries {}
  for index, line in text.lines() { entries.add(index + 1, line) }
  entries
}

// Reads the size of a hand or a part, which is `what` in the message.
pub fn read_size(entry: Entry, text: Str, what: Str) -> HandSize {
  if text.parse_digits(10) is some(number) and 1 <= number <= max_hand_size { return number }
  fail entry.mistake("{what} has to have from 1 to {max_hand_size} cards")
}
