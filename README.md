# handrank

handrank is a command for game designers. If you give a deck seven suits and nine ranks, should a
run still beat three of a kind? Describe your deck, your hand size and your scoring combinations in
a text file. handrank deals ten million hands, and ranks the combinations from rarest to most
common, with the odds and an example of each.

## Running it

From this folder, the first command builds handrank, which takes a few minutes because it checks the
proofs and runs the tests. The second ranks the hands of [a sample deck](decks/seven-suits.deck).

    stet release -o out/handrank
    out/handrank decks/seven-suits.deck --seed 1

It prints this report:

    Dealt 10,000,000 hands of 5 from 63 cards (7 suits, 9 ranks), with seed 1.
    Runs don't wrap. A hand counts toward every combination that it holds.

    Rarest first, so each should beat those below it:

    #  Combination          Hands  Odds          95% range           Example
    1  Suited run              47  1 in 213,000  158,000 to 287,000  2☾ 3☾ 4☾ 5☾ 6☾
    2  Five of a kind         290  1 in 34,500   30,600 to 38,800    5♣ 5♥ 5★ 5☾ 5☀
    3  Flush                1,234  1 in 8,100    7,660 to 8,580      3☾ 5☾ 6☾ 7☾ 9☾
    4  Four of a kind      25,214  1 in 397      391 to 402          4♦ 4♥ 4♠ 4☾ (9♥)
    5  Full house          75,388  1 in 133      131 to 134          3♦ 3♠ 3☾ 8♣ 8♥
    6  Run                119,581  1 in 83.6     83.1 to 84.1        5☀ 6♠ 7☾ 8♦ 9☀
    7  Three of a kind    715,233  1 in 14.0     13.9 to 14.1        7♦ 7☾ 7☀ (3♥ 8☀)
    8  Two pair         1,182,050  1 in 8.46     8.44 to 8.48        1♠ 1☾ 5♦ 5★ (9☾)
    9  Pair             6,986,769  1 in 1.43     1.43 to 1.44        5♦ 5★ (1♠ 1☾ 9☾)

    No two of these are too close to order.

    2,892,463 hands held no combination.

So with this deck a run still beats three of a kind, but a flush now beats four of a kind.

| Option | What it does |
|-|-|
| `-n N`, `--deals N` | Deals N hands, in place of 10,000,000. |
| `--seed N` | Repeats a report's deals. Without it, each run has a new seed, which it prints. |
| `--plain` | Sorts and inspects each hand alone. It gives the same report, far more slowly. |
| `--brief` | Prints just [the ranking, on one line](#the-ranking-on-one-line), in place of the report. |

With `-` for the file, it reads standard input. It exits with 1 for a mistake in the description, 2
for a wrong option or a file that can't be read, and 3 if the report couldn't be written.

## Describing a deck

A description has settings for the cards, and a line for each combination. decks/ has more samples.

    # A comment has a line of its own.
    suits: Moons Waves Shells Storms
    ranks: 1..10 Queen King
    copies: 2
    copies of suit Storms: 1
    copies of rank King: 1
    copies of card 1 Moons: 0
    hand: 6
    wrap: around

    Full house = set 3 + set 2
    Current = suited run 4

- `suits` and `ranks` list up to 255 names each, the lowest rank first. `1..10` is ten names.
- `copies` is 1 if it's left out. `copies of` lines make exceptions, and the last one that covers a
  card decides. A deck has up to 65,535 cards, including any jokers.
- `hand` is from 1 to 20 cards. Each hand is dealt from the whole deck.
- `wrap` is `no` if it's left out. With `ace`, the top rank may also start a run, as in A 2 3. With
  `around`, a run may go through it, as in K A 2. A run uses each rank once at most.

A rank or a suit is named by a word, one symbol or emoji, or a signed number, as
[Names and slips](#names-and-slips) explains. Some slips can't be told from names, so **check the
counts of cards, suits and ranks in the report's heading.**

### Combinations

A combination is a name, which may have spaces and punctuation, then `=`, and parts that are joined
by `+`.

| Part | It needs at least N cards |
|-|-|
| `set N` | of one rank |
| `flush N` | of one suit |
| `run N` | of consecutive ranks |
| `suited set N` | that are copies of one card |
| `suited run N` | of consecutive ranks and one suit |

Parts of the same kind need different ranks, suits or cards, so four of a kind isn't
`set 2 + set 2`. Parts of different kinds may share cards, but they don't have to. So a straight
flush is `suited run 5`: in a hand of seven, `run 5 + flush 5` is about six times as common. A
combination can have one `run` and one `suited run` at most.

**A hand counts toward every combination that it holds.** A full house also counts as a pair, so
no count depends on the ranking, or on what else you've listed.

## Reading the report

- **Odds** are estimates, and the **95% range** is their confidence interval (Wilson's, with a
  continuity correction). About one range in twenty misses the true odds.
- **Too close to** names the rows whose counts aren't more than three standard deviations from this
  one's. The column only appears when it's needed. Try `out/handrank decks/tides.deck --seed 1`.
  It errs toward marking, and may mark two combinations even where one always comes with the other.
- A combination that **never turned up** is listed apart, and isn't ranked. Dealing can't tell
  whether it's impossible or just very rare.
- An **example** is the first hand that held the combination. Its other cards are in parentheses.
  It shows wild cards as they were dealt, with `Joker` last, and has as few of them outside the
  parentheses as that hand allows: `K♠ K♥ K♦ K♣ (Joker)`.
- If any card is wild, the **heading** has a third line that counts them, jokers included.

## Wild cards

A description can add jokers, and can make some of its other cards wild:

    jokers: 2
    wild: rank 2
    wild: suit Stars
    wild: card J ♠

- `jokers` adds wild cards with no rank or suit, and is 0 if it's left out. They're dealt like other
  cards, and no `copies` line affects them. A deck can't be all jokers.
- `wild` makes every copy of those cards wild. There may be several such lines, which may overlap,
  and each has to cover a card that the deck has. Adding one doesn't change a seed's deals.

A wild card may stand for any card that the deck has a copy of, other than a joker. That includes
itself, and a card that's already in the hand, so four kings and a joker are five of a kind. It
can't stand for a card with no copies, so no run gets past a missing rank.

A hand holds a combination if its wild cards can be chosen so that it does. They're chosen afresh
for each combination, but within one, a wild card is the same card for every part. So
`7♦ 8♦ 9♦ J♦ Joker` holds `run 5 + flush 5`. `6♠ 7♥ 9♥ 10♠ Joker` holds `run 5`, and holds `set 2`,
but doesn't hold `run 5 + set 2`.

Wild cards upset a ranking. `out/handrank decks/jokers.deck` shows that with two jokers, a flush
(1 in 263) should beat a full house (1 in 174).

### The limit on mixes

A *mix* is a combination with more than one kind of part. **If any card is wild, a mix can have at
most 1,000,000 ways to place its parts,** and one with more is pointed out as a mistake. To count
the ways, multiply together the choices that the deck gives each part:

| Part | Its choices | In poker |
|-|-|-|
| `run N`, `suited run N` | the different runs of that length, by their first rank or card | 10 and 40, for 5 |
| `suited set N` | the different cards | 52 |
| `set N`, `flush N` | 1 if every suit in play has every rank in play, or else the ranks or the suits | 1 |

Parts of one kind take different choices, and exchanging two equal parts doesn't make a new way. So
in poker, `suited set 2 + suited set 2 + run 5` has 52 × 51 ÷ 2 × 10 = 13,260 ways. There's no limit
on a combination with one kind of part, or on a mix whose parts of some one kind can't fit in the
hand or the deck.

### How long a mix takes

Mixes are never approximated. In a familiar deck, where up to one card in seven is wild, ten million
deals of a mix usually take about a second on four cores. Going by a sample of deals for each of
100,000 random mixes, about one in a thousand takes over 10 s, and the slowest half a minute.

**Some mixes can take minutes or more,** even far below the limit, so try a small `-n` first:

- A mix with a `suited set` or a `suited run` is slow **in hands that are largely wild,** above all
  if its parts barely fit in the hand together, or don't. With poker's cards, 52 jokers and hands of
  15, `run 10 + set 5 + set 2 + suited run 3 + suited set 3 + suited set 3` takes about half an
  hour. Near the limit, one hand can take a second.
- Such a mix is also slow **in a deck with many hundreds of different cards.** With 100 suits, 100
  ranks, 1,500 jokers and hands of 20, `set 4 + suited run 3` takes four minutes.
- A mix with several sets or flushes is slow **in a deck whose suits lack many of its ranks.**

## The ranking on one line

`--brief` prints a line to paste into a rulebook. It has the report's order, with the rarest first.

    out/handrank decks/jokers.deck --brief

    Five of a kind > Straight flush > Four of a kind > Flush > Full house > Straight > Three of a kind > Two pair > Pair

A `>` says that everything before it should beat everything after it. Where the deals don't settle
the ranking, the line says so, as the report does:

    out/handrank decks/tides.deck --brief --seed 1

    Full moon > Flood > Riptide > Current > Double echo ≈ Spring tide > Three pairs > Two shoals > Echo | Never turned up: Eclipse

- `≈` stands between neighbors that are **too close to order**. It doesn't say that they tie, and
  more deals may tell. In `A ≈ B ≈ C`, the full report says whether A and C are too close as well.
- Those that **never turned up** come last, with `;` between them, and aren't ranked. If nothing
  turned up, they're all that the line has.

So that no name can pass for these marks, **with `--brief` a combination's name can't have `>`, `≈`,
`|` or `;` in it.** The first that does is pointed out before any dealing, unless the description
has another mistake. The rule covers only those four, and not lookalikes such as `＞`. Without
`--brief`, a name may have them.

The line doesn't show its seed, so give `--seed` if you'll want to repeat it.

## Names and slips

The name of a rank or a suit is one of these. Anything else, such as `J-A`, `C#` or `♠♥♦♣`, is
pointed out as a mistake.

- **A word** of letters, numerals and underscores, in any script, with their accents and joiners:
  `Queen`, `10`, `Épées`, `萬`, `Red_Dragon`.
- **One symbol or one emoji,** however many characters draw it: `♠`, `☾`, `$`, `=`, `🇫🇷`, `👍🏽`. A
  symbol is what Unicode classes as one, other than a dash or a tilde. Punctuation such as `&`, `/`
  and `*` isn't a symbol.
- **A signed number,** which is a plain `+` or `-` and then digits: `-1`, `+2`.

A range that's typed as `2-10` or `2 to 10` is pointed out, with advice to write `2..10`. That goes
for the digits of any script, and between two numbers `ー` and `ｰ` count as dashes. A range can't
have a sign, so in place of `-3 to 3`, list the names one by one.

Some slips can't be told from names: `SHDC` is one suit, `J to A` is three ranks, and `2 -10` is
two. Only the counts in the report's heading will show those.

Three symbols look like nothing, and are refused anywhere but in a comment: U+2800 (the blank
Braille cell), U+FFFC (left by a pasted picture) and U+1D159 (the null notehead). The rule covers
only these three, so any other symbol is a name, even if your font draws nothing for it.

## What's proved, and what's tested

### Proved, for every input

- **The deck** has just the copies of each card, the jokers and the wild cards that were read from
  your description, and every rank and suit has passed the test of a name.
- **No hand has more jokers, or more copies of a card, than the deck that it's dealt from.** That
  holds with any seed, on any path and in an example.
- **Without wild cards, the vector code and the plain version agree on what each hand holds.** Both
  match the rules in src/rules.stet, from sorting to counting, in bytes and in 16-bit lanes, and
  with any `wrap`. The code for AVX-512 gives the answers that other processors' loops do.
- **`--plain`** counts a hand with no wild card toward just the combinations that it holds, and
  makes it an example of no others. It never runs the vector tally, and only it runs the plain one.
- **Making more cards wild takes no combination away from a hand,** by the rules in src/rules.stet.
- **The ranking** lists each combination once, either in its place or as never having turned up, and
  none is above a rarer one.
- **Two counts are too close to order** whenever they're fewer than ten hands apart, or some overlap
  between their combinations would put them within three standard deviations. "Too close to" leaves
  out no such row, and `--brief` chooses `>` for just those neighbors that aren't too close. So no
  `>` comes anywhere between two that are.
- **No name in a `--brief` line has one of its marks,** and a description that `--brief` accepts is
  the same game without it.
- **Reading a description** can't overflow or index out of range in this program's own code for it.

That last proof leaves out the libraries and the check of the limit on mixes. The others don't rule
out a crash, and none limits how long a run takes.

### Checked as it's built or run

- The build tries each sorting network on every input of zeros and ones, and stops if one isn't
  sorted. The proof of sorting starts from that.
- Each example is checked to hold its combination, and so is each hand with wild cards that
  `--plain` counts. Wild cards are first swapped for cards that the deck has. If a check failed,
  handrank would stop without a report.

### Only tested

- **Your lines are read as they're written,** and slips and mixes over the limit are pointed out.
  The test of a name allows just the three kinds, going by every single character and samples of
  longer names. `--brief` refuses no name that lacks its marks.
- **The deals are fair.** They match poker's known odds, and those of an uneven deck.
- **The totals equal the plain version's,** on random games and at every hand size. The proofs cover
  only one hand at a time, so it's also tests that show that each deal counts once, that both
  dealers give a seed the same hands, and that an example is the first hand that was counted.
- **A hand with wild cards counts toward just what it can hold.** The search for swaps is compared
  with trying every swap. Both versions share that search and the list of what a wild card may stand
  for, so the counts are also compared with true odds.
- **A `wild` line leaves a seed's deals alone, and lowers no count,** going by the deck's order, the
  first deal and the counts. The vector code deals from a copy of the deck that has each wild card
  written as a joker, and making that copy is only tested too.
- **The report and the `--brief` line are printed correctly,** with their odds, their ranges and the
  parentheses in their examples. The proofs about ranking start from the counts, and end before
  printing.
- **A seed gives the counts and examples that it did in the first version.** That, and the
  comparison with the plain version, are tried with and without AVX-512, but on no other kind of
  processor.
- **Mixes are quick in familiar decks.** Three hard ones get 10 s of four cores for ten million
  deals, and over a thousand random ones have to keep to a pace of a minute.

## How it works

src/description.stet reads a description, with the modules in src/description/. src/simulation.stet
deals and counts the hands, and src/report.stet writes the report. The longer proofs are in
src/proofs/, and `stet doc FILE --code` prints a module without its proofs. To check a change, run
`stet prove --thorough`, and then `stet test --thorough --scripts`.

Sixty-four hands lie side by side, one in each vector lane. They're dealt by Floyd's method, and
sorted by Batcher's network once by suit and once by rank (src/network.stet). Without wild cards
there are two paths, which give a seed the same deals (src/bundles.stet).

- Most decks **fit in bytes** (src/narrow.stet), and take their random numbers from eight generators
  in one vector (src/draws.stet). Such a deck has up to 255 cards. Its number of ranks, rounded up
  to a power of two, times its number of suits, is at most 128. If no combination is about suits,
  they count as one.
- Any other deck has a card in each **16-bit** lane (src/wide.stet), and is several times slower.
  Its dealer (src/dealer.stet) also deals for `--plain`, and deals the examples again.

All that's kept of a sorted hand is how each card follows the one before it, at a bit for each fact
(src/block.stet). Runs, sets and suits are counted from those bits, 2,048 hands at a time and with
no branch for any one hand (src/counting.stet). The deals are shared among the cores, and don't
depend on how many there are.

On four Xeon cores, a billion hands of each deck in decks/sweep/ take about this long, in 3 MB:

| Deck | Combinations | With AVX-512 | With only AVX2 |
|-|-|-|-|
| five.deck | 14 | 0.3 s | 1.2 s |
| six.deck | 15 | 0.5 s | 1.9 s |
| seven.deck | 18 | 0.5 s | 1.7 s |
| fourteen.deck | 25 | 1.2 s | 4.8 s |

With AVX-512, the example above takes under 0.01 s, and 10 to 15 s with `--plain`, which uses one
core. Ten million of the largest hand from the largest deck, with 100 combinations, take 0.13 s.

A deck with wild cards takes a third path, with the 16-bit dealer and the same network
(src/shortfalls.stet). For each kind of part, it counts in vectors how many cards each hand is short
of, and compares that with the hand's wild cards. That settles every combination with one kind of
part, and most hands for a mix. The rest are searched one at a time (src/swaps.stet). The search
sets aside the wild cards that have to repeat a card or a rank, since those can't lengthen a run.
`--plain` uses it for every hand with a wild card, and then inspects the hand that it gives.

A billion hands of decks/jokers.deck take about 5 s, or 8 s with only AVX2. Ten million of
fourteen.deck with its aces wild take 5 s, and ten million of the largest hand from the largest
deck, with wild cards and 100 combinations, take 7 s.
