import ./description
import ./samples
import ./simulation
import ./tally { Sightings }

const small = """
  suits: a b c
  ranks: 1..9
  hand: 3
  Pair = set 2
  Run = run 3
  Twins = suited set 2
  Flush = flush 3
  Triple = set 3
  """

fn seen(count: Size, hand: Str) -> Sightings { Sightings { count, example: samples.hand(hand) } }

test "marks what's too close, and sets apart what never turned up" {
  sightings = [
    seen(2400, "1a 4a 4c"),
    seen(650, "2b 3a 4a"),
    Sightings {},
    seen(700, "1c 5c 9c"),
    seen(30, "7a 7b 7c"),
  ]

  tally = Tally { deals: 10_000, scoreless: 6300, sightings }
  expect write(description.parse(small), tally, 5) == """
    Dealt 10,000 hands of 3 from 27 cards (3 suits, 9 ranks), with seed 5.
    Runs don't wrap. A hand counts toward every combination that it holds.

    Rarest first, so each should beat those below it:

    #  Combination  Hands  Odds       95% range     Too close to  Example
    1  Triple          30  1 in 333   230 to 486                  7a 7b 7c
    2  Run            650  1 in 15.4  14.2 to 16.6  #3            2b 3a 4a
    3  Flush          700  1 in 14.3  13.2 to 15.4  #2            1c 5c 9c
    4  Pair         2,400  1 in 4.17  4.02 to 4.32                4a 4c (1a)

    Those marked too close may be in the wrong order, or equally likely. More deals may tell.

    Never turned up, so not ranked. Each is impossible, or likely rarer than 1 in 3,330:
      Twins

    6,300 hands held no combination.

    """
}

test "the two most common combinations can be too close" {
  sightings = [
    seen(700, "1a 4a 4c"),
    seen(650, "2b 3a 4a"),
    Sightings {},
    Sightings {},
    Sightings {},
  ]
  text = write(description.parse(small), Tally { deals: 10_000, scoreless: 8650, sightings }, 5)
  expect text.words().filter(word => word is "#1" | "#2") == ["#2", "#1"]
}

test "the heading names the rank that may be low" {
  expect heading(description.parse(small + "\nwrap: ace"), 1, 5).contains("\n9 is high or low")
}

test "an example from numbered suits shows its ranks" {
  game = description.parse("suits: 1..3\nranks: 1..13\nhand: 3\nTriple = set 3")
  elevens = [0, 1, 2].map(suit => Card { rank: 10, suit: u8(suit) })
  expect example_text(game, Stock.new(game), elevens, game.combinations[0]) == "11-1 11-2 11-3"
}

test "names the other places in a span" {
  expect rivals_text(2, Span { first: 2, last: 2 }) == ""
  expect rivals_text(2, Span { first: 0, last: 3 }) == "#1-2, #4"
  expect rivals_text(0, Span { first: 0, last: 4 }) == "#2-5"
}

test "odds have three digits, rounded as asked" {
  expect three_digits(1.0, :down) == "1.00"
  expect three_digits(2.034, :up) == "2.04"
  expect three_digits(43.96, :down) == "43.9"
  expect three_digits(999.6, :nearest) == "1,000"
  expect three_digits(64_974.0, :nearest) == "65,000"
  expect three_digits(64_974.0, :down) == "64,900"
}

test "odds that round up to ten or a hundred still have three digits" {
  expect three_digits(9.996, :nearest) == "10.0"
  expect three_digits(99.91, :up) == "100"
}

test "any odds are rounded to three digits, and show no more" {
  power = each(0..=12)
  unit = F64(10.0).powi(power - 2)
  for digits in 100..=999 {
    for (extra, nearest) in [(0.3, digits), (0.7, digits + 1)] {
      cases: List<(Rounding, Int)> = [(:down, digits), (:nearest, nearest), (:up, digits + 1)]
      for (rounding, expected) in cases {
        text = three_digits((F64(digits) + extra) * unit, rounding)
        shown = text.replace(",", "").to_float() else panic("it's a number")
        expect (shown / unit - F64(expected)).abs() < 1e-9
        if text.has('.') { expect text.replace(".", "").size == 3 }
      }
    }
  }
}

test "each combination is in the report once" (seed: Int, extra_deals: u8) {
  game = samples.random_game(seed)
  tally = simulation.simulate_deals(game, 1 + Int(extra_deals), seed)
  text = write(game, tally, seed)
  (ranked, unseen) = text.cut_text("Never turned up")
  for at, combination in game.combinations {
    expect text.words().list().count(word => word == combination.name) == 1
    section = if tally.sightings[at].count > 0 { ranked } else { unseen else "" }
    expect section.words().has(combination.name)
  }
}

test "an example is the whole hand, and its first cards just make the combination" (seed: Int) {
  game = samples.random_game(seed)
  for at, sightings in simulation.simulate_deals(game, 20, seed).sightings {
    hand = sightings.example else continue
    text = example_text(game, Stock.new(game), hand, game.combinations[at])
    expect text.words().map(word => word.trim_chars(ascii_set("()"))).sorted().join(" ")
      == hand.map(card => game.card_name(card)).sorted().join(" ")

    needed = text.cut('(').0.words().map(word => {
      hand.first_where(card => game.card_name(card) == word) else panic("it's in the hand")
    })

    expect plain.holds(game, needed, game.combinations[at])
    for left_out in 0..needed.size {
      fewer = (copy needed[..left_out]) + needed[left_out + 1..]
      expect not plain.holds(game, fewer, game.combinations[at])
    }
  }
}

test "the heading counts the jokers, and then all the wild cards" {
  (jokers, wild, deck, last_line) = each(
    (1, 0, "28 cards (3 suits, 9 ranks, 1 joker)", "1 card is wild."),
    (0, 3, "27 cards (3 suits, 9 ranks)", "3 cards are wild."),
    (1000, 3, "1,027 cards (3 suits, 9 ranks, 1,000 jokers)", "1,003 cards are wild."),
  )

  usual = description.parse(small)
  game = Game {
    ..usual,
    deck: usual.deck + List.filled(jokers, joker),
    wild: Set.of(usual.deck[..wild]),
  }

  expect heading(game, 1, 5)
    == "Dealt 1 hand of 3 from {deck}, with seed 5.\n"
      + "Runs don't wrap. A hand counts toward every combination that it holds.\n{last_line}\n"
}

test "an example has as few wild cards as the hand allows, and no card to spare" (seed: Int) {
  game = samples.tiny_wild_game(seed)
  stock = Stock.new(game)
  for at, sightings in simulation.simulate_plainly(game, 3, seed).sightings {
    hand = sightings.example else continue
    combination = game.combinations[at]
    (outside, inside) = example_text(game, stock, hand, combination).trim_suffix(")").cut('(')
    [needed, spare] = [outside, inside else ""].map(text => text.words().map(word => {
      hand.first_where(card => game.card_name(card) == word) else panic("it's in the hand")
    })) else panic("there are two")

    expect needed.is_sorted() and spare.is_sorted() and (needed + spare).sorted() == hand
    expect plain.can_hold(game, stock, needed, combination)
    for left_out in 0..needed.size {
      fewer = (copy needed[..left_out]) + needed[left_out + 1..]
      help = spare.filter(card => game.is_wild(needed[left_out]) and not game.is_wild(card))
      expect not plain.can_hold(game, stock, fewer + help, combination)
    }
  }
}

test "the line marks what's too close, and sets apart what never turned up" {
  cases: List<(List<Size>, Str)> = [
    ([2400, 650, 100, 1200, 30], "Triple > Twins > Run > Flush > Pair\n"),
    ([2400, 650, 0, 700, 30], "Triple > Run ≈ Flush > Pair | Never turned up: Twins\n"),
    ([1200, 1100, 1000, 5000, 5000], "Twins ≈ Run ≈ Pair > Flush ≈ Triple\n"),
    ([0, 0, 0, 1, 0], "Flush | Never turned up: Pair; Run; Twins; Triple\n"),
    ([0, 0, 0, 0, 0], "Never turned up: Pair; Run; Twins; Flush; Triple\n"),
  ]

  for (counts, line) in cases {
    tally = Tally { deals: 10_000, sightings: counts.map(count => Sightings { count }) }
    expect write_brief(description.parse(small), tally) == line
  }
}

test "the line has the report's order, marks and unseen names" (seed: Int, extra_deals: u8) {
  game = samples.random_game(seed)
  tally = simulation.simulate_deals(game, 1 + Int(extra_deals), seed)
  (table, unseen) = write(game, tally, seed).cut_text("Never turned up")

  // The names are C0, C1 and so on. Row 3 is too close to the next if it's marked #4 or #4-6.
  var chain = ""
  for place, row in table.lines().filter(line => line.contains("1 in ")) {
    words = row.words().list()
    is_close = words.any(word => word == "#{place + 2}" or word.starts_with("#{place + 2}-"))
    chain += "{words[1]} {if is_close { "≈" } else { ">" }} "
  }

  var sections: List<Text> = if chain.is_empty() { [] } else { [chain.trim_suffix(" > ")] }
  if unseen is some(list) {
    names = list.words().filter(word => word.starts_with("C"))
    sections.push("Never turned up: {names.join("; ")}")
  }

  expect write_brief(game, tally) == "{sections.join(" | ")}\n"
}

test "the line writes a name as the table does" {
  typed =
    each("  Low,\tmiddle  &\u{a0}high ", "Mare\u{301}e\u{200b}", "萬 👍🏽 ♥\u{fe0f}", "a < b, c!")
  game = description.parse("suits: a\nranks: 1..3\nhand: 1\n{typed} = set 1")
  tally = simulation.simulate_deals(game, 1, 1)
  name = write_brief(game, tally).strip_suffix("\n") else panic("it ends with a line break")
  expect write(game, tally, 1).contains("\n1  {name}  ")
}
