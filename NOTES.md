# Notes

## Open questions
None. SPEC.md leaves the deck description, the hand size, wrapping and overlaps to the builder, and
README.md gives those choices.

## Rules that must always hold
1. No deal holds more copies of a card than my deck does.
2. The deals are fair: every hand that my deck can make is as likely as it is at a real table.
3. Given the same deals, the tallies equal those of a plain version that sorts and inspects each
   hand alone.
4. The ranking runs from rarest to most common, and each of my combinations is in the report once.
5. The report doesn't pass off luck as a finding. Combinations that are too close to order are
   marked, and one that never turned up is named and isn't ranked.
6. Every example is a hand that was dealt, and it holds the combination that it stands beside.
7. A mistake in my description is pointed out, and never guessed at.
