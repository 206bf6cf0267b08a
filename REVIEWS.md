# Reviews

## 2027-01-07, of 61274c7
Two bugs: some ordinary mixes take minutes, and a count in other digits is read as a name. No wrong
count, panic or false example turned up.

### Bug 1: a mix far below the limit, with few wild cards, takes minutes
This is the deck of Five Crowns in its last round, with the usual ten million deals and `--seed 1`:

    suits: a b c d e
    ranks: 3..10 J Q K
    copies: 2
    jokers: 6
    wild: rank K
    hand: 13
    X = suited set 2 + suited set 2 + suited set 2 + run 9

**Right:** a report in seconds. README.md warns only of a mix that's "near the limit, in hands that
are largely wild". This one has 78,705 of the 1,000,000 ways, and a hand has 1.8 wild cards on
average. A short C program that's written for such mixes, and takes one hand at a time on one core,
finds the same odds in 2.1 s.

**Seen:** the right odds, 1 in 53.0, after **170 s** on four cores, with nothing printed meanwhile.
With `run 9` as a combination of its own it takes 0.09 s, and without the wild cards 0.02 s.

The same happens with four suits and `ranks: 2..10 J Q K A`:

| Other settings | Mix | Ways | handrank | The C program |
|-|-|-|-|-|
| `copies: 2`, `jokers: 4`, `wild: rank 2`, `hand: 15` | the same | 110,500 | 193 s | 2.4 s |
| `wild: rank 2`, `hand: 20` | `suited set 2 + suited set 2 + run 10` | 5,304 | 113 s | 2.4 s |

It's rare. Of about 24,000 random mixes on eight familiar decks, 63 would take over a minute, going
by 65,536 deals of each, and the worst over 20 minutes. The 30 slowest all have a `run` of 7 or more
and at least two `suited set` parts.

### Bug 2 (minor): a count in full-width or other digits is taken for one name

    suits: ７
    ranks: 1..9
    hand: 5
    Flush = flush 5
    Run = run 5
    Pair = set 2

That `７` is U+FF17, which a Japanese or Chinese keyboard types.

**Right:** exit 1, with the advice that `suits: 7` gets. NOTES.md refuses that "since it looks like a
count", and says that a line is read as it looks. `suits: １～７` does get its advice.

**Seen:** exit 0, and the ranking for a deck of one suit. `--brief --seed 1` prints
`Run > Flush | Never turned up: Pair`, where seven suits give `Flush > Run > Pair`. The same goes for
`٧` and `७`, and for `ranks: ７`.

### For the owner to decide
These are all as README.md or NOTES.md says, but could hurt a user.

1. **Should `--brief` show the deck's counts, say on standard error?** README.md's one defense against
   a slip that reads as names is to check the heading, and `--brief` has none. `ranks: 13 ranks` is
   two ranks, `1..9 x2` is ten, and in `2..10 J Q K A Joker` the joker is a rank above the ace.
2. **Should a run that will take hours say so?** An allowed mix prints nothing until it's done. With
   poker's cards, `jokers: 52`, `hand: 20`, and four parts of `suited set 2` with `run 12`, 2,000
   deals took 18 s on one core. The usual ten million would take about six hours on four.
3. **Should melds be able to ask for separate cards?** Parts of different kinds may share a card, so
   rummy's `set 3 + suited run 4` turns up in hands of six, and its odds aren't rummy's. Two suited
   runs are refused. With jokers, so is a mahjong hand of three pungs, a pair and a chow, by the limit.
4. **Should `#1 hand = set 4` be pointed out?** It's a comment, so that combination is left out of the
   ranking without a word.
5. **Should `♠` and `♠️` be one name?** They differ by an invisible selector, so `suits: ♠ ♠️ ♥` is
   three suits, and isn't refused as a repeat.
6. **Should a name be able to look like the marks of `--brief`?** A combination named `A > B` is
   printed as it is, and reads as two.

### What was tried
- About 2,900 random decks, with gaps, copies, jokers, wild cards and each `wrap`, up to 255 ranks
  and hands of 20. Their counts matched exact odds from a separate program that tries every swap of
  every hand. Each example was from the deck, held its combination, and used the fewest wild cards.
  `--plain` gave the same report, and `--brief` the same order.
- Twenty billion hands of poker, whose counts were all within 1.7 standard deviations of the true
  odds. Decks for rummy, mahjong, tarot and Uno, and README.md's sample outputs.
- The edges: one deal, 65,535 cards and one more, a deck that's all wild, a missing ace with
  `wrap: ace`, extreme ranges, negative seeds, and 65,025 `copies of` lines (3 s).
- Odd text: a byte order mark, CR LF, CR, UTF-16, NUL, a file that's empty, cut short or doubled,
  names that look like settings, and some 25 ways to mistype a list.
- A link, a pipe, a folder, a missing file, a full disk, and the report piped back in.

### What README.md calls proved
It said that no `wild` line moves a card. The claims fix how many copies the deck has, but not their
order: in a scratch copy, reordering the deck whenever it has a `wild` line still passed the proofs
and tests of src/description.stet. The program itself is right, on 200 seeds that were tried by hand.

## 2027-01-07, a second review, of eb12d2d
The code hasn't changed, so bugs 1 and 2 are still open. This review found another kind of input for
bug 1, and two minor bugs in reading a list. No wrong count, false example or panic turned up.

### Bug 1 again: one `suited set` is enough, beside a `suited run`
The slowest mixes above all have two `suited set` parts, so a cure should be tried on this one too.
It has 5 × 48 × 52 = 12,480 ways, and a hand has 1.9 wild cards on average.

    suits: S H D C
    ranks: 2..10 J Q K A
    jokers: 4
    wild: rank 2
    hand: 13
    X = run 9 + suited run 2 + suited set 2

**Right:** a report in seconds. A C program that's written for this mix finds the same odds in 1 s
on one core.

**Seen:** the right odds, 1 in 5.68, after **129 s** on four cores, with `--seed 1`.

Of 30,000 random mixes with one `suited set` at most, on ten decks, about 50 would take over a
minute, going by 16,384 deals of each. Nearly all of those have these three kinds of part. None
without a `suited set`, or without a `run`, would take over 20 s.

### Bug 3 (minor): some ranges of numbers are read as names

    suits: ♠ ♥ ♦ ♣
    ranks: ２ー１０ J Q K A
    hand: 5
    Flush = flush 5
    Full house = set 3 + set 2
    Straight = run 5

That `ー` is U+30FC, which the hyphen key types in Japanese input.

**Right:** exit 1, with the advice to write `2..10`, as `２－１０` and `２ to １０` get. NOTES.md says
that a range such as `1-9` or `1 to 9` has its own advice, "however it's typed".

**Seen:** exit 0, and the ranking for a deck of five ranks. `--brief --seed 1` prints
`Flush > Full house > Straight`, where poker's deck gives `Full house > Flush > Straight`.

The same goes for `2ー10`, `2ｰ10` and `٢ to ١٠`. In plain ASCII, `ranks: -3 to 3` and
`ranks: +1 to +9` are each read as three ranks, though `0 to 6` gets the advice. A designer could
well try `-3 to 3`, since signed numbers are names and `-3..3` is refused.

### Bug 4 (minor): a blank character can be a suit
Take bug 3's description with `ranks: 2..10 J Q K A`, and end its `suits` line with a space and
U+2800, the blank Braille cell that's often pasted as an invisible space. The line looks the same.

**Right:** four suits, or a mistake. NOTES.md says that a line is read as it looks, and that
invisible characters are left out, as the blank U+3164 is.

**Seen:** exit 0, and the ranking for five suits, `Flush > Full house > Straight`. The same goes for
U+FFFC, which is left behind by a picture in pasted text. README.md does allow whatever Unicode
classes as a symbol, which both are, so its rule and NOTES.md's disagree here.

### For the owner to decide
7. **Should a combination that's commented out in another way be pointed out?** `// Flush = flush 5`
   and `＃ Flush = flush 5`, with a full-width sign, are ranked under those names.
8. **Should a `copies of` line bring back a card that an earlier one removed?** After
   `copies of rank 2: 0`, the line `copies of suit ♠: 2` puts two 2♠ in the deck. That's README.md's
   rule, but only the heading's count of cards shows it.
9. **Should `wrap: ace` be refused if the ace is listed first?** With `ranks: A 2..10 J Q K`, it
   allows K A 2 3 4 and not 10 J Q K A. The heading says "K is high or low", but `--brief` doesn't.

### What was tried
- 3,000 decks at the edges between bytes and 16-bit lanes, and between pages, with numbers of deals
  at the edges of a batch, a stretch and a bundle. The release, `--plain`, a build without AVX-512
  and a run on one core gave the same report. The first three also agreed on 70,000,001 deals on
  each of the three paths, with combinations that turned up as seldom as three times.
- Known answers for wild cards, in hands too wild to try every swap. A dealt hand's wild cards were
  swapped at random, on decks with many gaps, and the result was described as a mix. All 244,571
  such mixes were found. README.md's count of ways agreed with which mixes were refused.
- The report's honesty, over 3,000 seeds in a row on each of four decks with known odds. The counts
  had the right mean and spread, and neighboring seeds were unrelated. No 95% range missed more than
  4.8% of the time, and two equally likely combinations were ordered in 7 reports of 3,000 at most.
- Each Unicode character in a combination's name. It's refused, or the table and `--brief` write it
  alike. About 130 more ways to mistype a list, a setting or a comment.
- 8,139 combinations at once, in hands of 20: 0.5 s, or 26 s with jokers.
- Ctrl-C and other signals during a run, which end it at once with no report. Closed input and
  output, the largest `-n`, and odd or repeated options.
