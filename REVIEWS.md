# Reviews

## 2027-01-07, of 61274c7
Two bugs: some ordinary mixes take minutes, and a count in other digits is read as a name. No wrong
count, panic or false example turned up.

### Bug 1: a mix far below the limit, with few wild cards, takes minutes
This is the deck of Five Crowns in its last round, with the usual ten million deals and `--seed 1`:

    suits: a b c d e
    ranks: 3..10 J Q K
    copies: 2
    jokers: 6
    wild: rank K
    hand: 13
    X = suited set 2 + suited set 2 + suited set 2 + run 9

**Right:** a report in seconds. README.md warns only of a mix that's "near the limit, in hands that
are largely wild". This one has 78,705 of the 1,000,000 ways, and a hand has 1.8 wild cards on
average. A short C program that's written for such mixes, and takes one hand at a time on one core,
finds the same odds in 2.1 s.

**Seen:** the right odds, 1 in 53.0, after **170 s** on four cores, with nothing printed meanwhile.
With `run 9` as a combination of its own it takes 0.09 s, and without the wild cards 0.02 s.

The same happens with four suits and `ranks: 2..10 J Q K A`:

| Other settings | Mix | Ways | handrank | The C program |
|-|-|-|-|-|
| `copies: 2`, `jokers: 4`, `wild: rank 2`, `hand: 15` | the same | 110,500 | 193 s | 2.4 s |
| `wild: rank 2`, `hand: 20` | `suited set 2 + suited set 2 + run 10` | 5,304 | 113 s | 2.4 s |

It's rare. Of about 24,000 random mixes on eight familiar decks, 63 would take over a minute, going
by 65,536 deals of each, and the worst over 20 minutes. The 30 slowest all have a `run` of 7 or more
and at least two `suited set` parts.

### Bug 2 (minor): a count in full-width or other digits is taken for one name

    suits: ７
    ranks: 1..9
    hand: 5
    Flush = flush 5
    Run = run 5
    Pair = set 2

That `７` is U+FF17, which a Japanese or Chinese keyboard types.

**Right:** exit 1, with the advice that `suits: 7` gets. NOTES.md refuses that "since it looks like a
count", and says that a line is read as it looks. `suits: １～７` does get its advice.

**Seen:** exit 0, and the ranking for a deck of one suit. `--brief --seed 1` prints
`Run > Flush | Never turned up: Pair`, where seven suits give `Flush > Run > Pair`. The same goes for
`٧` and `७`, and for `ranks: ７`.

### For the owner to decide
These are all as README.md or NOTES.md says, but could hurt a user.

1. **Should `--brief` show the deck's counts, say on standard error?** README.md's one defense against
   a slip that reads as names is to check the heading, and `--brief` has none. `ranks: 13 ranks` is
   two ranks, `1..9 x2` is ten, and in `2..10 J Q K A Joker` the joker is a rank above the ace.
2. **Should a run that will take hours say so?** An allowed mix prints nothing until it's done. With
   poker's cards, `jokers: 52`, `hand: 20`, and four parts of `suited set 2` with `run 12`, 2,000
   deals took 18 s on one core. The usual ten million would take about six hours on four.
3. **Should melds be able to ask for separate cards?** Parts of different kinds may share a card, so
   rummy's `set 3 + suited run 4` turns up in hands of six, and its odds aren't rummy's. Two suited
   runs are refused. With jokers, so is a mahjong hand of three pungs, a pair and a chow, by the limit.
4. **Should `#1 hand = set 4` be pointed out?** It's a comment, so that combination is left out of the
   ranking without a word.
5. **Should `♠` and `♠️` be one name?** They differ by an invisible selector, so `suits: ♠ ♠️ ♥` is
   three suits, and isn't refused as a repeat.
6. **Should a name be able to look like the marks of `--brief`?** A combination named `A > B` is
   printed as it is, and reads as two.

### What was tried
- About 2,900 random decks, with gaps, copies, jokers, wild cards and each `wrap`, up to 255 ranks
  and hands of 20. Their counts matched exact odds from a separate program that tries every swap of
  every hand. Each example was from the deck, held its combination, and used the fewest wild cards.
  `--plain` gave the same report, and `--brief` the same order.
- Twenty billion hands of poker, whose counts were all within 1.7 standard deviations of the true
  odds. Decks for rummy, mahjong, tarot and Uno, and README.md's sample outputs.
- The edges: one deal, 65,535 cards and one more, a deck that's all wild, a missing ace with
  `wrap: ace`, extreme ranges, negative seeds, and 65,025 `copies of` lines (3 s).
- Odd text: a byte order mark, CR LF, CR, UTF-16, NUL, a file that's empty, cut short or doubled,
  names that look like settings, and some 25 ways to mistype a list.
- A link, a pipe, a folder, a missing file, a full disk, and the report piped back in.

### What README.md calls proved
It said that no `wild` line moves a card. The claims fix how many copies the deck has, but not their
order: in a scratch copy, reordering the deck whenever it has a `wild` line still passed the proofs
and tests of src/description.stet. The program itself is right, on 200 seeds that were tried by hand.
