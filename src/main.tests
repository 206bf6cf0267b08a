// These tests run the real main on a simulated machine.
import server/scenarios { CommandResult, run_command }

const whole_deck = "suits: a\nranks: 1..3\nhand: 3\nwrap: around\nRun = run 3\nPair = set 2\n"
const poker: [u8] = embed "../decks/poker.deck"

fn with_tool(scene: fn()) {
  scenarios.run(main, autostart: false, files: [("whole", whole_deck)], () => {
    scenarios.write_file("poker", poker)
    scenarios.write_file("binary", [u8(255)])
    scene()
  })
}

test "reports on a file or on standard input" with scenarios {
  expected = """
    Dealt 100 hands of 3 from 3 cards (1 suit, 3 ranks), with seed 4.
    Runs wrap around. A hand counts toward every combination that it holds.

    Rarest first, so each should beat those below it:

    #  Combination  Hands  Odds       95% range     Example
    1  Run            100  1 in 1.00  1.00 to 1.05  1a 2a 3a

    No two of these are too close to order.

    Never turned up, so not ranked. Each is impossible, or likely rarer than 1 in 33.8:
      Pair

    0 hands held no combination.

    """

  with_tool(() => {
    expect run_command("whole -n 100 --seed 4") == CommandResult { stdout: expected }
    expect run_command("- -n 100 --seed 4", input: whole_deck) == CommandResult { stdout: expected }
  })
}

test "the seed in a report repeats it, with the plain version too" with scenarios {
  with_tool(() => {
    first = run_command("poker -n 300")
    (_, some(rest)) = first.stdout.cut_text("with seed ") else panic("there's no seed")
    seed = rest.cut('.').0
    expect run_command("poker -n 300 --seed {seed}") == first
    expect run_command("poker -n 300 --seed {seed} --plain") == first
  })
}

test "without a seed, each run has a new one" with scenarios {
  with_tool(() => {
    expect run_command("whole -n 1").stdout != run_command("whole -n 1").stdout
  })
}

test "each failure has its message and exit code" with scenarios {
  with_tool(() => {
    expect run_command("-", input: whole_deck + "hand: 2") == CommandResult {
      exit_code: 1,
      stderr: "handrank: line 7: \"hand\" is already given on line 3\n",
    }

    expect run_command("-", input: "")
      == CommandResult { exit_code: 1, stderr: "handrank: there's no \"suits:\" line\n" }
    expect run_command("binary")
      == CommandResult { exit_code: 1, stderr: "handrank: the description isn't UTF-8 text\n" }
    expect run_command("missing")
      == CommandResult { exit_code: 2, stderr: "handrank: \"missing\": no such file or folder\n" }
    expect run_command("whole -n 0") == CommandResult {
      exit_code: 2,
      stderr: "handrank: --deals must be at least 1 (see --help)\n",
    }
  })
}

fn ordinary_deck(suits: Str = "♠ ♥ ♦ ♣", ranks: Str = "2..10 J Q K A") -> Text {
  "suits: {suits}\nranks: {ranks}\nhand: 5\nFlush = flush 5\nFull house = set 3 + set 2\n"
}

test "a slip in a list of names is pointed out, and nothing is dealt" with scenarios {
  (input, line, name) = each(
    (ordinary_deck(suits: "♠♥♦♣"), 1, "♠♥♦♣"),
    (ordinary_deck(ranks: "2..10 J-A"), 2, "J-A"),
    (ordinary_deck(ranks: "2..10 J - A"), 2, "-"),
    (ordinary_deck(suits: "♠ ♥ ♦ ♣ // four"), 1, "//"),
    (ordinary_deck(suits: "♠ ♥ ♦ & ♣"), 1, "&"),
  )

  stderr = "handrank: line {line}: \"{name}\" can't be a name: use a word of letters, numerals and"
    + " underscores, one symbol or emoji (not punctuation, a dash or a tilde), or a signed number\n"

  with_tool(() => {
    expect run_command("- --seed 1 -n 100", input: input) == CommandResult { exit_code: 1, stderr }
  })
}

test "a slip that has its own advice gets that advice" with scenarios {
  with_tool(() => {
    expect run_command("- --seed 1", input: ordinary_deck(ranks: "2-10 J Q K A"))
      == CommandResult { exit_code: 1, stderr: "handrank: line 2: write the range 2-10 as 2..10\n" }
  })
}

test "words and signed numbers are names, and a combination's name is free" with scenarios {
  input = """
    suits: Épées Red_Dragon
    ranks: -1 0 +2
    copies of rank -1: 0
    hand: 4
    Jack-o's two pair = set 2 + set 2
    Long run = run 3
    """

  stdout = """
    Dealt 1,000 hands of 4 from 4 cards (2 suits, 3 ranks), with seed 1.
    Runs don't wrap. A hand counts toward every combination that it holds.

    Rarest first, so each should beat those below it:

    #  Combination        Hands  Odds       95% range     Example
    1  Jack-o's two pair  1,000  1 in 1.00  1.00 to 1.01  0-Épées 0-Red_Dragon +2-Épées +2-Red_Dragon

    No two of these are too close to order.

    Never turned up, so not ranked. Each is impossible, or likely rarer than 1 in 334:
      Long run

    0 hands held no combination.

    """

  with_tool(() => {
    expect run_command("- --seed 1 -n 1000", input: input) == CommandResult { stdout }
  })
}

test "a symbol or an emoji is a name, however many characters draw it" with scenarios {
  (heart, witch) = ("♥\u{fe0f}", "🧙\u{200d}♀\u{fe0f}")
  input = "suits: {heart} $ 萬 🇫🇷 👍🏽 {witch}\nranks: K\nhand: 6\nSix of a kind = set 6\n"
  stdout = """
    Dealt 1,000 hands of 6 from 6 cards (6 suits, 1 rank), with seed 1.
    Runs don't wrap. A hand counts toward every combination that it holds.

    Rarest first, so each should beat those below it:

    #  Combination    Hands  Odds       95% range     Example
    1  Six of a kind  1,000  1 in 1.00  1.00 to 1.01  K{heart} K$ K萬 K🇫🇷 K👍🏽 K{witch}

    No two of these are too close to order.

    0 hands held no combination.

    """

  with_tool(() => {
    expect run_command("- --seed 1 -n 1000", input: input) == CommandResult { stdout }
  })
}
