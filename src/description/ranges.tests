import ../characters { chars_with }
import ../description { parse }
import ./helpers { complaint, small }
import ./looks { as_seen }

// Writes a number in the digits of a script. Unicode lists each script's ten in order.
fn in_script(number: Int, digits: [Char]) -> Text {
  "{number}".bytes.map(byte => "{digits[byte - '0']}").join("")
}

fn advice_for(range: Str, first: Int, last: Int) -> Text {
  if (last - first).abs() >= 255 {
    "the range {range} is too large: a list has up to 255 names"
  } else if first <= last {
    "write the range {range} as {first}..{last}"
  } else {
    "write the range {range} upward, as {last}..{first}"
  }
}

const range_marks: List<Text> = [
  "-",
  "--",
  " - ",
  "–",
  "~",
  "～",
  " ～ ",
  " 〰\u{fe0f} ",
  "to",
  " to ",
  " Thru ",
  "ー",
  "ーー",
  " ー ",
  "ー ",
  "ｰ",
  " ｰ ",
]

const dotted_marks: List<Text> = ["..", " .. ", "...", "…", " … ", "．．", "⋯"]

test "a range gets the same advice with any mark, and in any script's digits" {
  (first, last) = each((2, 10), (9, 1), (98, 76), (1, 300), (0, 345))
  for digits in chars_with("Nd").chunks(10) {
    // Dots between plain digits are a range already, or have their own advice.
    for mark in if digits[0] == '0' { range_marks } else { range_marks + dotted_marks } {
      for from in ["{first}", in_script(first, digits), in_script(first, digits) + "\u{200d}"] {
        range = as_seen("{from}{mark}{in_script(last, digits)}")
        expect complaint(small.replace("1..3", "A {range} K"))
          == "2: {advice_for(range, first, last)}"
      }
    }
  }
}

test "no dash or tilde between two numbers makes a name" (first: u8, last: u8, is_doubled: Bool) {
  for dash in chars_with("Dash") + ['~', '～', '∼', 'ー', 'ｰ'] {
    for space in ["", " "] {
      range = "{first}{space}{"{dash}".repeat(1 + Int(is_doubled))}{space}{last}"
      advice = advice_for(range, first, last)
      expect complaint(small.replace("a b", range)) == "1: {advice}"
      expect complaint(small.replace("1..3", "A {range} K")) == "2: {advice}"
      expect complaint(small.replace("1..3", "{range} J Q K A")) == "2: {advice}"
    }
  }
}

test "no word for a range between two numbers makes a name" (first: u8, last: u8) {
  range = "{first} {each("to", "To", "TO", "through", "thru")} {last}"
  expect complaint(small.replace("1..3", "A {range} K")) == "2: {advice_for(range, first, last)}"
}

test "a range with a sign on either number is told to list its names" {
  (first, last) = (each("3", "-3", "+3", "-٣", "－３"), each("10", "-10", "+10", "+१०"))
  if first == "3" and last == "10" { return }
  for mark in range_marks + dotted_marks {
    range = "{first}{mark}{last}"
    advice = if range is "3--10" | "3---10" {
      advice_for(range, 3, 10)  // These hyphens are one long dash.
    } else {
      "a range can't have a sign: in place of {range}, list the names one by one"
    }

    expect complaint(small.replace("a b", "a {range} b")) == "1: {advice}"
    expect complaint(small.replace("1..3", range)) == "2: {advice}"
  }
}

test "between two numbers, ー is refused wherever a dash is" {
  slip = each("2-10", "2 - 10", "2- 10", "1-2-3", "1--2-3", "２-１０JQKA", "A2-10")
  for dash in ["–", "ー", "ｰ"] {
    expect complaint(small.replace("1..3", slip.replace("-", dash))).starts_with("2: ")
  }
}

test "no ellipsis or comma is taken as part of a name" {
  (before, after) = each(("2", "10"), ("2 ", " 10"), ("2 3", " 10"), ("J ", " A"))
  for ellipsis in ["…", "‥", "⋯", "．．"] {
    expect complaint(small.replace("1..3", "{before}{ellipsis}{after}"))
      == "2: write a range with two dots, such as 1..9"
  }

  for comma in [",", "，", "﹐", "、", "､", "،"] {
    expect complaint(small.replace("1..3", "{before}{comma}{after}"))
      == "2: separate the names by spaces, without commas"
  }
}

test "names that only look like a range are read" {
  names = each(
    "-2 -1 0",
    "0 -1 -2",
    "-1 0 +2",
    "-1 + +1",
    "1 + 2",
    "2 -10",
    "2 -10 J to A",
    "to fro 1",
    "٢ -١٠ to",
    "０ ー１ ー２",
    "エース ー 2ー ー2 Aー2 2ーA",
  )

  expect parse(small.replace("1..3", names)).ranks == names.words().map(name => "{name}")
}

test "a list of one number is pointed out as a count, unless it's 1" {
  (line, what, names) = each((1, "suits", "a b"), (2, "ranks", "1..3"))
  for count in 0..=300 {
    text = small.replace(names, "{count}")
    if count == 1 {
      expect (if what == "suits" { parse(text).suits } else { parse(text).ranks }) == ["1"]
    } else if 1 < count <= 255 {
      expect complaint(text) == "{line}: list the {what} by name, or number them as 1..{count}"
    } else {
      expect complaint(text) == "{line}: there have to be from 1 to 255 {what}"
    }
  }
}

test "a list of one number is read the same in any script's digits" {
  (count, names) = (each(0, 1, 2, 7, 34, 89, 255, 256), each("a b", "1..3"))
  text = small.replace("hand: 2", "hand: 1")
  usual = complaint(text.replace(names, "{count}"))
  for digits in chars_with("Nd").chunks(10) {
    for unseen in ["", "\u{200d}", "\u{fe0f}"] {
      expect complaint(text.replace(names, in_script(count, digits) + unseen)) == usual
    }
  }
}

test "a lone numeral or signed number isn't a count" {
  name = each("七", "Ⅶ", "+7", "-٧", "⑦", "7\u{fe0f}\u{20e3}")
  expect parse(small.replace("a b", name)).suits == [name]
}

test "a number can still be the only name, or one of two" {
  expect parse(small.replace("a b", "7..7")).suits == ["7"]
  expect parse(small.replace("a b", "7 9")).suits == ["7", "9"]
}

const edge_numbers: List<Text> = [
  "0",
  "1",
  "02",
  "9",
  "254",
  "255",
  "256",
  "300",
  "9223372036854775806",
  "9223372036854775807",
  "9223372036854775808",
  "99999999999999999999",
]

// The ranks are refused, and any range that the message ends with is accepted in their place.
fn expect_sound_advice(ranks: Str) {
  message = complaint(small.replace("1..3", ranks))
  expect message.starts_with("2: ")
  if message.cut_last(' ').1 is some(advised) and advised.contains("..") {
    expect complaint(small.replace("1..3", advised)) == "accepted"
  }
}

test "the program accepts each range that it advises" {
  first = each(edge_numbers)
  if first != "1" { expect_sound_advice(first) }
  for last in edge_numbers {
    for mark in ["-", " to ", "…", "..."] { expect_sound_advice("{first}{mark}{last}") }
  }
}
