# Notes

## Open questions
1. Should a rank or a suit be limited to letters, digits and single symbols? Today nearly any word
   is a name, and only the slips that are listed below are refused. So `2-A`, `J-K`, `2 -10`, `♠♥♦♣`
   and `// four` are read as names, and only the heading's counts show it. A stricter rule would
   catch those, but would refuse names such as `-1`, `Jack-o` and `6|6`.
2. Should "too close" use how much two combinations really overlap? Today it assumes the least
   overlap, so 1,000 hands and 1,100 are marked even if every one of the first is among the second.
   Counting each pair's shared hands would order them, at a cost in speed.

SPEC.md leaves the deck description, the hand size, wrapping and overlaps to the builder, and
README.md gives those choices.

## Rules that must always hold
1. No deal holds more copies of a card than my deck does.
2. The deals are fair: every hand that my deck can make is as likely as it is at a real table.
3. Given the same deals, the tallies equal those of a plain version that sorts and inspects each
   hand alone.
4. The ranking runs from rarest to most common, and each of my combinations is in the report once.
5. The report doesn't pass off luck as a finding. Combinations that are too close to order are
   marked, and one that never turned up is named and isn't ranked.
6. Every example is a hand that was dealt, and it holds the combination that it stands beside.
7. A mistake in my description is pointed out, and never guessed at.

## Other rules
- A seed's deals depend only on the deck and the hand size. More deals extend the same sequence, and
  changing the combinations or `wrap` leaves it alone. So do the processor and a later version.
- Equal counts are listed in the description's order, and are always marked as too close.
- A combination that can't fit in the hand or the deck isn't a mistake. It never turns up.
- Settings may come in any order. A setting, a combination's name, a rank or a suit can't be given
  twice, but `copies of` lines may overlap.
- A rank or a suit can't have a space, a comma or `..` in it, start with `#`, or look like `1-9`.
  That goes for any kind of dash or tilde, for `…` and `，`, and for `1 - 9` or `1 to 9` as three
  names. A combination's name can't have `:` or `=` in it, or start with `#`.
- `suits: 7` is refused, since it looks like a count. One suit that's named 7 is `7..7`. So too for
  ranks.
- A list of suits or ranks can't run on into a setting or a combination, such as `copies: 2`.
- A line is read as it looks. Any kind of space is a space, an accent may be typed either way, and
  invisible characters are left out, but a word that isn't ASCII keeps its joiners and selectors.
- Control characters and marks of text direction are refused, except in a comment or a blank line.
- A line ends with LF or CR LF. Any other line break inside one is refused, even in a comment.
- A rank with no copies keeps its place in the order, so no run gets past it.
- A card is written as `7♠` if every suit is one symbol or letter, and otherwise as `7-Moons` or
  `7-2`.
- Odds have three significant digits, and the ends of a range are rounded outward.
