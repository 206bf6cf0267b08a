# Notes

## Rules that must always hold
1. No deal holds more copies of a card, or more jokers, than my deck does.
2. The deals are fair: every hand that my deck can make is as likely as it is at a real table.
3. Given the same deals, the tallies equal those of a plain version that sorts and inspects each
   hand alone.
4. The ranking runs from rarest to most common, and each of my combinations is in the report once.
5. The report doesn't pass off luck as a finding. Combinations that are too close to order are
   marked, and one that never turned up is named and isn't ranked. That goes for `--brief` too.
6. Every example is a hand that was dealt, and it holds the combination that it stands beside.
7. A mistake in my description is pointed out, and never guessed at. Any advice on how to write a
   range or a count is something that the program accepts.
8. Every rank and suit in a deck that's dealt is named by a word, one symbol or emoji, or a signed
   number.
9. A hand with wild cards counts toward a combination exactly when swapping each of them for one
   real card could give a hand that holds it.
10. Adding a `wild` line leaves a seed's deals alone, and never lowers a combination's count.
11. With the same description, number of deals and seed, the `--brief` line and the full report come
    from the same hands, and put the combinations in the same order.
12. Each `>`, `≈`, `|` and `;` in a `--brief` line is one of its marks, and never part of a name.

## Other rules

### Dealing and reporting
- A seed's deals depend only on the deck and the hand size, and not on the combinations, `wrap`, the
  processor or the program's version. More deals extend the same sequence.
- A rank with no copies keeps its place in the order, so no run gets past it.
- A combination that can't fit in the hand or the deck isn't a mistake. It never turns up.
- Equal counts are listed in the description's order, and are always marked as too close.
- Odds have three significant digits, and the ends of a range are rounded outward.
- A card is written as `7♠` if every suit is one symbol or letter, and otherwise as `7-Moons` or
  `7-2`.
- In an example, a wild card counts as wild even if it could stand for itself. Where either of two
  wild cards could go in the parentheses, the earlier one does, as with other cards.

### Lines
- Settings may come in any order. A setting, a combination's name, a rank or a suit can't be given
  twice, but `copies of` lines may be repeated, as `wild` lines may.
- A line is read as it looks. Any kind of space is a space, an accent may be typed either way, and
  invisible characters are left out, but a word that isn't ASCII keeps its joiners and selectors.
- A line ends with LF or CR LF, and any other line break inside one is refused, even in a comment.
  Control characters and marks of text direction are refused, except in a comment or a blank line. A
  blank symbol such as U+2800 is refused even alone on a line, or before a comment's `#`.
- A combination's name can't have `:` or `=` in it, or start with `#`.
- Jokers that take the deck over its limit, or that are its only cards, are pointed out on the
  `jokers` line.

### Lists of suits and ranks
- A word can't start with an accent, and a signed number's digits may be of any script. A
  punctuation mark is a name only in its emoji form, as `‼️` and `*️⃣` are. Emoji with a joiner
  between them count as one, whether or not a font draws them as one.
- A comma, a comment, an ellipsis, or a setting or a combination that has run on into the list, has
  its own advice, however it's typed. So the symbol `⋯` and the emoji `#️⃣` can't be names.
- A mistyped range or a count is refused in any script's digits, and is advised as a range that goes
  upward: `9-1`, `1 ~ 9` and `suits: 9` are all told `1..9`. If that would be more than 255 names, or
  its numbers are too long to read, it's told the limit instead.
  - A count is a list that's just one unsigned number, other than 1. One suit that's named 7 is
    `7..7`, and a lone `七`, `Ⅶ`, `⑦` or `+7` is a name.
  - In `2--10` the hyphens are one dash, and after any other mark a hyphen is a sign. The emoji `〰️`
    is a dash between two numbers. `2ー 10` is a range and `1ー2ー3` isn't a name, but `2 ー10` is two
    names.
- A wrong name's message gives its line, the name and the rule. It's the first wrong name in the
  description, but any other mistake in the list of suits or of ranks is pointed out before it.
