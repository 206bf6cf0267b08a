// These tests run the real main on a simulated machine.
import server/scenarios { CommandResult, run_command }

const whole_deck = "suits: a\nranks: 1..3\nhand: 3\nwrap: around\nRun = run 3\nPair = set 2\n"

// Poker's cards and hand, which take three lines.
fn poker(suits: Str = "♠ ♥ ♦ ♣", ranks: Str = "2..10 J Q K A") -> Text {
  "suits: {suits}\nranks: {ranks}\nhand: 5\n"
}

const two_combinations = "Flush = flush 5\nFull house = set 3 + set 2\n"

fn with_tool(scene: fn()) {
  scenarios.run(main, autostart: false, files: [("whole", whole_deck)], () => {
    scenarios.write_file("binary", [u8(255)])
    scene()
  })
}

// Both versions give this report.
fn expect_report(options: Str, input: Str, stdout: Str) {
  with_tool(() => {
    expect run_command("- {options}", input: input) == CommandResult { stdout }
    expect run_command("- {options} --plain", input: input) == CommandResult { stdout }
  })
}

test "reports on a file or on standard input" with scenarios {
  expected = """
    Dealt 100 hands of 3 from 3 cards (1 suit, 3 ranks), with seed 4.
    Runs wrap around. A hand counts toward every combination that it holds.

    Rarest first, so each should beat those below it:

    #  Combination  Hands  Odds       95% range     Example
    1  Run            100  1 in 1.00  1.00 to 1.05  1a 2a 3a

    No two of these are too close to order.

    Never turned up, so not ranked. Each is impossible, or likely rarer than 1 in 33.8:
      Pair

    0 hands held no combination.

    """

  with_tool(() => {
    expect run_command("whole -n 100 --seed 4") == CommandResult { stdout: expected }
    expect run_command("- -n 100 --seed 4", input: whole_deck) == CommandResult { stdout: expected }
  })
}

const sample_decks = embed "../decks/"

test "the seed in a report repeats it, with the plain version too" with scenarios {
  (_, sample) = each(sample_decks)
  with_tool(() => {
    scenarios.write_file("sample", sample)
    first = run_command("sample -n 300")
    (_, some(rest)) = first.stdout.cut_text("with seed ") else panic("there's no seed")
    seed = rest.cut('.').0
    expect run_command("sample -n 300 --seed {seed}") == first
    expect run_command("sample -n 300 --seed {seed} --plain") == first
  })
}

test "without a seed, each run has a new one" with scenarios {
  with_tool(() => {
    expect run_command("whole -n 1").stdout != run_command("whole -n 1").stdout
  })
}

test "lines may come in any order, and a low ace starts a run beside a missing rank"
    with scenarios {
  input = """
    Low run = suited run 3
    Long run = run 4
    copies of rank 3: 0
    copies of suit 2: 0
    copies of card 4 2: 2
    wrap: ace
    hand: 5
    ranks: 1..4
    suits: 1..2

    """

  stdout = """
    Dealt 1,000 hands of 5 from 5 cards (2 suits, 4 ranks), with seed 1.
    4 is high or low in a run. A hand counts toward every combination that it holds.

    Rarest first, so each should beat those below it:

    #  Combination  Hands  Odds       95% range     Example
    1  Low run      1,000  1 in 1.00  1.00 to 1.01  1-1 2-1 4-1 (4-2 4-2)

    No two of these are too close to order.

    Never turned up, so not ranked. Each is impossible, or likely rarer than 1 in 334:
      Long run

    0 hands held no combination.

    """

  expect_report("--seed 1 --deals 1000", input.replace("\n", "\r\n"), stdout)
}

test "each failure has its message and exit code" with scenarios {
  with_tool(() => {
    expect run_command("-", input: whole_deck + "hand: 2") == CommandResult {
      exit_code: 1,
      stderr: "handrank: line 7: \"hand\" is already given on line 3\n",
    }

    expect run_command("-", input: "")
      == CommandResult { exit_code: 1, stderr: "handrank: there's no \"suits:\" line\n" }
    expect run_command("binary")
      == CommandResult { exit_code: 1, stderr: "handrank: the description isn't UTF-8 text\n" }
    expect run_command("missing")
      == CommandResult { exit_code: 2, stderr: "handrank: \"missing\": no such file or folder\n" }
    expect run_command("whole -n 0") == CommandResult {
      exit_code: 2,
      stderr: "handrank: --deals must be at least 1 (see --help)\n",
    }
  })
}

test "a slip in a list of names is pointed out, and nothing is dealt" with scenarios {
  (cards, line, name) = each(
    (poker(suits: "♠♥♦♣"), 1, "♠♥♦♣"),
    (poker(ranks: "2..10 J-A"), 2, "J-A"),
    (poker(ranks: "2..10 J - A"), 2, "-"),
    (poker(suits: "♠ ♥ ♦ ♣ // four"), 1, "//"),
    (poker(suits: "♠ ♥ ♦ & ♣"), 1, "&"),
  )

  stderr = "handrank: line {line}: \"{name}\" can't be a name: use a word of letters, numerals and"
    + " underscores, one symbol or emoji (not punctuation, a dash or a tilde), or a signed number\n"

  with_tool(() => {
    expect run_command("- --seed 1 -n 100", input: cards + two_combinations)
      == CommandResult { exit_code: 1, stderr }
  })
}

test "a slip that has its own advice gets that advice" with scenarios {
  (cards, message) = each(
    (poker(ranks: "2-10 J Q K A"), "2: write the range 2-10 as 2..10"),
    (poker(ranks: "9-1"), "2: write the range 9-1 upward, as 1..9"),
    (poker(ranks: "２ー１０ J Q K A"), "2: write the range ２ー１０ as 2..10"),
    (
      poker(ranks: "-3 to 3"),
      "2: a range can't have a sign: in place of -3 to 3, list the names one by one",
    ),
    (poker("７", "1..9"), "1: list the suits by name, or number them as 1..7"),
    (
      poker(suits: "♠ ♥ ♦ ♣ \u{2800}"),
      "1: the line has the blank character U+2800 in it: retype the line without it",
    ),
  )

  with_tool(() => {
    expect run_command("- --seed 1", input: cards + two_combinations)
      == CommandResult { exit_code: 1, stderr: "handrank: line {message}\n" }
  })
}

test "words and signed numbers are names, and a combination's name is free" with scenarios {
  input = """
    suits: Épées Red_Dragon
    ranks: -1 0 +2
    copies of rank -1: 0
    hand: 4
    Jack-o's two pair = set 2 + set 2
    Long run = run 3
    """

  stdout = """
    Dealt 1,000 hands of 4 from 4 cards (2 suits, 3 ranks), with seed 1.
    Runs don't wrap. A hand counts toward every combination that it holds.

    Rarest first, so each should beat those below it:

    #  Combination        Hands  Odds       95% range     Example
    1  Jack-o's two pair  1,000  1 in 1.00  1.00 to 1.01  0-Épées 0-Red_Dragon +2-Épées +2-Red_Dragon

    No two of these are too close to order.

    Never turned up, so not ranked. Each is impossible, or likely rarer than 1 in 334:
      Long run

    0 hands held no combination.

    """

  with_tool(() => {
    expect run_command("- --seed 1 -n 1000", input: input) == CommandResult { stdout }
  })
}

test "a symbol or an emoji is a name, however many characters draw it" with scenarios {
  (heart, witch) = ("♥\u{fe0f}", "🧙\u{200d}♀\u{fe0f}")
  input = "suits: {heart} $ 萬 🇫🇷 👍🏽 {witch}\nranks: K\nhand: 6\nSix of a kind = set 6\n"
  stdout = """
    Dealt 1,000 hands of 6 from 6 cards (6 suits, 1 rank), with seed 1.
    Runs don't wrap. A hand counts toward every combination that it holds.

    Rarest first, so each should beat those below it:

    #  Combination    Hands  Odds       95% range     Example
    1  Six of a kind  1,000  1 in 1.00  1.00 to 1.01  K{heart} K$ K萬 K🇫🇷 K👍🏽 K{witch}

    No two of these are too close to order.

    0 hands held no combination.

    """

  with_tool(() => {
    expect run_command("- --seed 1 -n 1000", input: input) == CommandResult { stdout }
  })
}

test "four kings and a joker are five of a kind, but not two pair" with scenarios {
  input = """
    suits: ♠ ♥ ♦ ♣
    ranks: K
    jokers: 1
    hand: 5
    Five of a kind = set 5
    Four of a kind = set 4
    Two pair = set 2 + set 2
    """

  stdout = """
    Dealt 1,000 hands of 5 from 5 cards (4 suits, 1 rank, 1 joker), with seed 1.
    Runs don't wrap. A hand counts toward every combination that it holds.
    1 card is wild.

    Rarest first, so each should beat those below it:

    #  Combination     Hands  Odds       95% range     Too close to  Example
    1  Five of a kind  1,000  1 in 1.00  1.00 to 1.01  #2            K♠ K♥ K♦ K♣ Joker
    2  Four of a kind  1,000  1 in 1.00  1.00 to 1.01  #1            K♠ K♥ K♦ K♣ (Joker)

    Those marked too close may be in the wrong order, or equally likely. More deals may tell.

    Never turned up, so not ranked. Each is impossible, or likely rarer than 1 in 334:
      Two pair

    0 hands held no combination.

    """

  expect_report("--seed 1 -n 1000", input, stdout)
}

test "a wild card can't fill in for a missing rank" with scenarios {
  input = """
    suits: ♠
    ranks: 1..5
    copies of rank 3: 0
    jokers: 2
    hand: 6
    wrap: around
    Run of five = run 5
    Run of four = run 4
    Six of a suit = flush 6
    """

  stdout = """
    Dealt 1,000 hands of 6 from 6 cards (1 suit, 5 ranks, 2 jokers), with seed 1.
    Runs wrap around. A hand counts toward every combination that it holds.
    2 cards are wild.

    Rarest first, so each should beat those below it:

    #  Combination    Hands  Odds       95% range     Too close to  Example
    1  Run of four    1,000  1 in 1.00  1.00 to 1.01  #2            1♠ 2♠ 4♠ 5♠ (Joker Joker)
    2  Six of a suit  1,000  1 in 1.00  1.00 to 1.01  #1            1♠ 2♠ 4♠ 5♠ Joker Joker

    Those marked too close may be in the wrong order, or equally likely. More deals may tell.

    Never turned up, so not ranked. Each is impossible, or likely rarer than 1 in 334:
      Run of five

    0 hands held no combination.

    """

  expect_report("--seed 1 -n 1000", input, stdout)
}

test "a wild card can't stand for a card with no copies" with scenarios {
  input = """
    suits: ♠ ♥
    ranks: 1..3
    copies of suit ♥: 0
    copies of card 2 ♥: 2
    copies of card 2 ♠: 0
    jokers: 1
    hand: 5
    Suited run = suited run 2
    Triplets = suited set 3
    Three pairs = set 2 + set 2 + set 2
    """

  stdout = """
    Dealt 1,000 hands of 5 from 5 cards (2 suits, 3 ranks, 1 joker), with seed 1.
    Runs don't wrap. A hand counts toward every combination that it holds.
    1 card is wild.

    Rarest first, so each should beat those below it:

    #  Combination  Hands  Odds       95% range     Example
    1  Triplets     1,000  1 in 1.00  1.00 to 1.01  2♥ 2♥ Joker (1♠ 3♠)

    No two of these are too close to order.

    Never turned up, so not ranked. Each is impossible, or likely rarer than 1 in 334:
      Suited run
      Three pairs

    0 hands held no combination.

    """

  expect_report("--seed 1 -n 1000", input, stdout)
}

test "a wild card is one card for all the parts of a combination" with scenarios {
  input = poker() + """
    wrap: ace
    wild: rank 2
    Straight = run 5
    Straight with a pair = run 5 + set 2
    Three of a kind = set 3
    """

  stdout = """
    Dealt 1 hand of 5 from 52 cards (4 suits, 13 ranks), with seed 38.
    A is high or low in a run. A hand counts toward every combination that it holds.
    4 cards are wild.

    Rarest first, so each should beat those below it:

    #  Combination  Hands  Odds       95% range     Example
    1  Straight         1  1 in 1.00  1.00 to 18.4  2♦ 6♠ 7♥ 9♥ 10♠

    No two of these are too close to order.

    Never turned up, so not ranked. Each is impossible, or likely rarer than 1 in 1.05:
      Straight with a pair
      Three of a kind

    0 hands held no combination.

    """

  expect_report("--seed 38 -n 1", input, stdout)
}

test "a wild card may give its rank to one part and its suit to another" with scenarios {
  input = poker() + """
    wild: card A ♣
    wild: suit ♣
    Straight in one suit = run 5 + flush 5
    Full house = set 3 + set 2
    """

  stdout = """
    Dealt 1 hand of 5 from 52 cards (4 suits, 13 ranks), with seed 363.
    Runs don't wrap. A hand counts toward every combination that it holds.
    13 cards are wild.

    Rarest first, so each should beat those below it:

    #  Combination           Hands  Odds       95% range     Example
    1  Straight in one suit      1  1 in 1.00  1.00 to 18.4  7♦ 8♦ 9♦ J♦ A♣

    No two of these are too close to order.

    Never turned up, so not ranked. Each is impossible, or likely rarer than 1 in 1.05:
      Full house

    0 hands held no combination.

    """

  expect_report("--seed 363 -n 1", input, stdout)
}

test "a \"wild\" line leaves the seed's deal alone" with scenarios {
  (wild_line, count_line) = each(("", ""), ("wild: suit ♥\n", "13 cards are wild.\n"))
  input = poker() + wild_line + "Whole hand = flush 2 + flush 2 + flush 1\nFour of a kind = set 4\n"
  stdout = """
    Dealt 1 hand of 5 from 52 cards (4 suits, 13 ranks), with seed 38.
    Runs don't wrap. A hand counts toward every combination that it holds.
    {count_line}
    Rarest first, so each should beat those below it:

    #  Combination  Hands  Odds       95% range     Example
    1  Whole hand       1  1 in 1.00  1.00 to 18.4  2♦ 6♠ 7♥ 9♥ 10♠

    No two of these are too close to order.

    Never turned up, so not ranked. Each is impossible, or likely rarer than 1 in 1.05:
      Four of a kind

    0 hands held no combination.

    """

  expect_report("--seed 38 -n 1", input, stdout)
}

test "a wrong \"wild\" line is pointed out, and nothing is dealt" with scenarios {
  (lines, message) = each(
    ("wild: rank 1", "\"1\" isn't a rank"),
    ("wild: rank 2\ncopies of rank 2: 0", "the deck has no copies of rank 2"),
  )

  input = poker() + "{lines}\nPair = set 2\n"
  with_tool(() => {
    expect run_command("- --seed 1", input: input)
      == CommandResult { exit_code: 1, stderr: "handrank: line 4: {message}\n" }
  })
}

test "a mix with too many ways is pointed out, and nothing is dealt" with scenarios {
  mix = "Mix = flush 2" + " + suited set 2".repeat(5)
  input = poker().replace("hand: 5", "jokers: 1\nhand: 10") + mix
  stderr = "handrank: line 5: with wild cards, a mix can have at most 1,000,000 ways to place its"
    + " parts: use fewer parts\n"

  with_tool(() => {
    expect run_command("- --seed 1", input: input) == CommandResult { exit_code: 1, stderr }
  })
}

test "--brief prints a lone combination's name" with scenarios {
  expect_report("--brief -n 1000 --seed 1", poker() + "Pair = set 2\n", "Pair\n")
}

test "--brief names what never turned up, and doesn't rank it" with scenarios {
  (input, line) = each(
    (whole_deck, "Run | Never turned up: Pair\n"),
    (poker() + "Five of a kind = set 5\n", "Never turned up: Five of a kind\n"),
  )

  expect_report("--brief -n 100", input, line)
}

test "--brief marks a tie, in the description's order" with scenarios {
  input = "suits: ♠ ♥ ♦ ♣\nranks: K\njokers: 1\nhand: 5\nFour = set 4\nFive = set 5\n"
  expect_report("-n 100 --brief", input, "Four ≈ Five\n")
}

test "--brief can have all four of its marks in one line" with scenarios {
  input = """
    suits: a b
    ranks: 1..3
    hand: 2
    Triple = set 3
    Any card = set 1
    Pair = set 2
    Any suit = flush 1
    Twins = suited set 2
    """

  line = "Pair > Any card ≈ Any suit | Never turned up: Triple; Twins\n"
  expect_report("--seed 1 -n 1000 --brief", input, line)
}

test "--brief deals the hands that the report does" with scenarios {
  // One hand holds few of these, so other deals would soon give another line.
  input = poker() + "Pair = set 2\nRun = run 3\nFlush = flush 3\nSuited = suited run 2\n"
  with_tool(() => {
    for seed in 0..12 {
      report = run_command("- -n 1 --seed {seed}", input: input).stdout
      line = run_command("--seed {seed} --brief - -n 1", input: input).stdout
      (in_report, in_line) = (report.cut_text("Never").0, line.cut_text("Never").0)
      for name in ["Pair", "Run", "Flush", "Suited"] {
        expect in_line.words().has(name) == in_report.words().has(name)
      }
    }
  })
}

test "--brief changes no failure's message or exit code" with scenarios {
  (args, exit_code) = each(("-", 1), ("binary", 1), ("missing", 2), ("whole -n 0", 2), ("-x", 2))
  input = poker() + "wild: rank 1\nPair = set 2\n"
  with_tool(() => {
    usual = run_command(args, input: input)
    expect usual.exit_code == exit_code
    expect run_command("{args} --brief", input: input) == usual
  })
}

test "--brief points out a mistake's line, and prints no ranking" with scenarios {
  with_tool(() => {
    expect run_command("- --brief", input: poker() + "wild: rank 1\nPair = set 2\n")
      == CommandResult { exit_code: 1, stderr: "handrank: line 4: \"1\" isn't a rank\n" }
  })
}

fn mark_complaint(line: Int, name: Str) -> CommandResult {
  advice = "with --brief, a name can't have >, ≈, | or ; in it"
  CommandResult { exit_code: 1, stderr: "handrank: line {line}: rename \"{name}\": {advice}\n" }
}

test "--brief refuses a name that would pass for two" with scenarios {
  input = poker() + two_combinations + "Straight = run 5\nA > B = set 2\n"
  with_tool(() => {
    expect run_command("- --seed 1 -n 100 --brief", input: input) == mark_complaint(7, "A > B")
  })
}

table NamePiece  | typed: Str | shown: Str | is_mark: Bool {
  letter         | "a"        | "a"        | false
  less           | "<"        | "<"        | false
  wide_greater   | "＞"       | "＞"       | false
  not_greater    | ">\u{338}" | "≯"        | false
  greater        | ">"        | ">"        | true
  almost         | "≈"        | "≈"        | true
  bar            | "|"        | "|"        | true
  semicolon      | ";"        | ";"        | true
  greek_question | "\u{37e}"  | ";"        | true
}

test "a --brief line has one mark between each two names, or the first name with one is refused" (
  drawn: List<(NamePiece, NamePiece, Bool)>,
) with scenarios {
  var input: Text = whole_deck, refusal: CommandResult? = none
  for at, (first, second, is_seen) in drawn.first_items(3) {
    input += "{first.typed}{at}{second.typed} = {if is_seen { "run" } else { "set" }} 2\n"
    if refusal is none and (first.is_mark or second.is_mark) {
      refusal = mark_complaint(7 + at, "{first.shown}{at}{second.shown}")
    }
  }

  with_tool(() => {
    expect run_command("- -n 50", input: input).exit_code == 0
    brief = run_command("- -n 50 --brief", input: input)
    if refusal is some(expected) {
      expect brief == expected
    } else {
      marks = brief.stdout.char_list().count(c => c is '>' | '≈' | '|' | ';')
      expect marks == 1 + min(drawn.size, 3)
    }
  })
}

test "with --brief, any other mistake comes before a name with a mark" with scenarios {
  too_hard = "jokers: 1\nMix = flush 2" + " + suited set 1".repeat(5)
  input = poker() + "A > B = set 2\n" + each("Run = run 0", "wild: rank 1", "hand: 5", too_hard)
  with_tool(() => {
    usual = run_command("-", input: input)
    expect usual.exit_code == 1
    expect run_command("- --brief", input: input) == usual
  })
}

test "without --brief, a name may have its marks, and a comment may hold a blank" with scenarios {
  input = """
    # A comment may hold a blank: \u{2800}
    suits: 七
    ranks: -1 0 +2 エース
    hand: 4
    Low > high; all | none ≈ = run 4
    """

  stdout = """
    Dealt 1,000 hands of 4 from 4 cards (1 suit, 4 ranks), with seed 1.
    Runs don't wrap. A hand counts toward every combination that it holds.

    Rarest first, so each should beat those below it:

    #  Combination               Hands  Odds       95% range     Example
    1  Low > high; all | none ≈  1,000  1 in 1.00  1.00 to 1.01  -1七 0七 +2七 エース七

    No two of these are too close to order.

    0 hands held no combination.

    """

  expect_report("--seed 1 -n 1000", input, stdout)
}

test "the help lists --brief" with scenarios {
  with_tool(() => { expect run_command("--help").stdout.contains("\n  --brief ") })
}
