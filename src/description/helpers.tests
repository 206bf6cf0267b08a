// What the tests of reading a description share.
import ../description { parse }

pub const small = "suits: a b\nranks: 1..3\nhand: 2\nPair = set 2\n"

// Returns the line and the message of a description's mistake, or else "accepted".
pub fn complaint(text: Str) -> Text {
  _ = parse(text) catch mistake {
    return if mistake.line is some(line) { "{line}: {mistake.message}" } else { mistake.message }
  }

  "accepted"
}

// A mistake that's made by replacing some text in `small`.
pub table Wrong  | old_text: Str  | new_text: Str               | complaint: Str {
  no_suits       | "suits: a b"   | ""                          | "there's no \"suits:\" line"
  no_combination | "Pair = set 2" | ""                          | "there's no combination, such as \"Pair = set 2\""
  no_separator   | "hand:"        | "hand"                      | "3: expected \"setting: value\" or \"Name = combination\""
  misspelled     | "hand"         | "had"                       | "3: \"had\" isn't a setting: try suits, ranks, copies, hand, wrap, jokers, wild"
  set_twice      | "hand: 2"      | "hand: 2\nhand: 3"          | "4: \"hand\" is already given on line 3"
  named_twice    | "Pair"         | "Pair = run 2\nPair"        | "5: \"Pair\" is already given on line 4"
  control        | "Pair"         | "\u{1b}[2J"                 | "4: the line has a control character in it"
  empty_list     | "a b"          | ""                          | "1: there have to be from 1 to 255 suits"
  commas         | "a b"          | "a, b"                      | "1: separate the names by spaces, without commas"
  late_comment   | "a b"          | "a b # two"                 | "1: a comment needs a line of its own"
  dashed_range   | "1..3"         | "1-3"                       | "2: write the range 1-3 as 1..3"
  listed_twice   | "1..3"         | "1..3 2"                    | "2: \"2\" is listed twice"
  letter_range   | "1..3"         | "2..K"                      | "2: \"2..K\" isn't a range of numbers, such as 1..9"
  backward       | "1..3"         | "3..1"                      | "2: the range 3..1 has to go upward"
  too_many       | "1..3"         | "1..255 K"                  | "2: there have to be from 1 to 255 ranks"
  huge_range     | "1..3"         | "0..9223372036854775807"    | "2: there have to be from 1 to 255 ranks"
  empty_hand     | "hand: 2"      | "hand: 0"                   | "3: a hand has to have from 1 to 20 cards"
  large_hand     | "hand: 2"      | "hand: 21"                  | "3: a hand has to have from 1 to 20 cards"
  small_deck     | "hand: 2"      | "hand: 7"                   | "3: the deck has only 6 cards"
  no_name        | "Pair"         | ""                          | "4: the combination needs a name before the ="
  empty_part     | "set 2"        | "set 0"                     | "4: a set has to have from 1 to 20 cards"
  two_runs       | "set 2"        | "run 2 + run 2"             | "4: a combination can have only one run"
  suited_runs    | "set 2"        | "suited run 2+suited run 2" | "4: a combination can have only one suited run"
}
