// Writes the ranking for a designer to read.
import unicode
import ./brief_marks { BriefMark, has_brief_mark }
import ./game { Card, Combination, Game, joker }
import ./plain
import ./ranking { Span }
import ./sampling
import ./stock { Stock }
import ./tally { Tally }

type Rounding = down | nearest | up

// Writes a number that's at least 1 with three significant digits, as in 2.03 or 65,000.
fn three_digits(number: F64, rounding: Rounding) -> Text {
  var places = 2
  while number >= F64(10.0).powi(3 - places) { places -= 1 }

  unit = F64(10.0).powi(places.abs())
  scaled = if places >= 0 { number * unit } else { number / unit }
  digits = match rounding {
    :down => scaled.floor()
    :nearest => scaled.round()
    :up => scaled.ceil()
  }

  // Rounding up to 10 or 100 puts one more of the digits before the point.
  if places > 0 {
    return (digits / unit).to_fixed(places - Int(digits >= 1000.0))
  }

  ((digits * unit).to_int() else panic("no run is long enough to show such odds")).with_commas()
}

// The ends are rounded outward, so that the range never looks narrower than it is.
fn odds_range(count: Int, deals: Int) -> Text {
  chance = sampling.interval(count, deals)
  "{three_digits(1.0 / chance.high, :down)} to {three_digits(1.0 / chance.low, :up)}"
}

fn places_text(first: Int, last: Int) -> Text {
  if first == last { "#{first + 1}" } else { "#{first + 1}-{last + 1}" }
}

// Names the places in the span, other than this one.
fn rivals_text(place: Int, span: Span) -> Text {
  var sides = List<Text>()
  if span.first < place { sides.push(places_text(span.first, place - 1)) }
  if place < span.last { sides.push(places_text(place + 1, span.last)) }
  sides.join(", ")
}

fn cards_text(game: Game, cards: [Card]) -> Text {
  cards.map(card => game.card_name(card)).join(" ")
}

// Shows the cards that make the combination, and then the rest of the hand in parentheses.
fn example_text(game: Game, stock: Stock, hand: [Card], combination: Combination) -> Text {
  proved require stock.is_from(game)

  var needed = List<Card>(), spare = List<Card>()

  // Wild cards are tried first, while all the others are still there to make up for them.
  in_turn = hand.sorted_by(card => not game.is_wild(card))
  for at, card in in_turn {
    is_spare = plain.can_hold(game, stock, (copy needed) + in_turn[at + 1..], combination)
    if is_spare { spare.push(card) } else { needed.push(card) }
  }

  rest = if spare.is_empty() { "" } else { " ({cards_text(game, spare.sorted())})" }
  cards_text(game, needed.sorted()) + rest
}

fn heading(game: Game, deals: Int, seed: Int) -> Text {
  wrapping = match game.wrap {
    :no => "Runs don't wrap."
    :ace => "{game.ranks[game.ranks.size - 1]} is high or low in a run."
    :around => "Runs wrap around."
  }

  var deck = "{game.suits.size.with_noun("suit")}, {game.ranks.size.with_noun("rank")}"
  jokers = game.deck.count(card => card == joker)
  if jokers > 0 { deck += ", {jokers.with_noun("joker")}" }

  wilds = game.deck.count(card => game.is_wild(card))
  wildness = if wilds == 0 { "" } else { "{wilds.with_noun("card is", "cards are")} wild.\n" }
  "Dealt {deals.with_noun("hand")} of {game.hand_size} from {game.deck.size.with_noun("card")}"
    + " ({deck}), with seed {seed}.\n"
    + "{wrapping} A hand counts toward every combination that it holds.\n{wildness}"
}

const closeness_column = 5

fn ranking_table(game: Game, tally: Tally, rarest_first: [Int]) -> Text {
  counts = rarest_first.map(id => tally.sightings[id].count)
  stock = Stock.new(game)
  var rows: List<List<Text>> = [
    ["#", "Combination", "Hands", "Odds", "95% range", "Too close to", "Example"],
  ]

  for place, id in rarest_first {
    seen = tally.sightings[id]
    example = seen.example else panic("what turned up has an example")
    rows.push([
      "{place + 1}",
      game.combinations[id].name,
      seen.count.with_commas(),
      "1 in {three_digits(F64(tally.deals) / F64(seen.count), :nearest)}",
      odds_range(seen.count, tally.deals),
      rivals_text(place, ranking.close_places(counts, tally.deals, place)),
      example_text(game, stock, example, game.combinations[id]),
    ])
  }

  is_settled = rows[1..].all(row => row[closeness_column].is_empty())
  if is_settled {
    for edit row in rows { _ = row.remove(closeness_column) }
  }

  verdict = if is_settled {
    "No two of these are too close to order."
  } else {
    "Those marked too close may be in the wrong order, or equally likely. More deals may tell."
  }

  "Rarest first, so each should beat those below it:\n\n"
    + "{unicode.format_table(rows, [:right, :left, :right])}\n{verdict}\n"
}

fn unseen_list(game: Game, deals: Int, unseen: [Int]) -> Text {
  limit = three_digits(1.0 / sampling.unseen_limit(deals), :down)
  "Never turned up, so not ranked. Each is impossible, or likely rarer than 1 in {limit}:\n"
    + unseen.map(id => "  {game.combinations[id].name}\n").join("")
}

pub fn write(game: Game, tally: Tally, seed: Int) -> Text {
  order = ranking.rank(tally.sightings.map(seen => seen.count))
  var sections: List<Text> = [heading(game, tally.deals, seed)]
  if not order.rarest_first.is_empty() {
    sections.push(ranking_table(game, tally, order.rarest_first))
  }

  if not order.unseen.is_empty() { sections.push(unseen_list(game, tally.deals, order.unseen)) }
  sections.push("{tally.scoreless.with_noun("hand")} held no combination.\n")
  sections.join("\n")
}

// Neighbors that are too close to order have their own mark, so that luck doesn't pass for a
// finding.
fn ranking_chain(game: Game, tally: Tally, rarest_first: [Int]) -> Text {
  leads = ranking.clear_leads(rarest_first.map(id => tally.sightings[id].count), tally.deals)
  var chain = ""
  for place, id in rarest_first {
    if place > 0 {
      mark: BriefMark = if leads[place - 1] { :beats } else { :too_close }
      chain.add(" {mark.symbol} ")
    }

    chain.add(game.combinations[id].name)
  }

  chain
}

// Writes just the ranking, on one line. What never turned up is named after it, and isn't ranked.
pub fn write_brief(game: Game, tally: Tally) -> Text {
  // No name can pass for one of the line's marks.
  proved require every combination in game.combinations { not has_brief_mark(combination.name) }

  order = ranking.rank(tally.sightings.map(seen => seen.count))
  var sections = List<Text>()
  if not order.rarest_first.is_empty() {
    sections.push(ranking_chain(game, tally, order.rarest_first))
  }

  if not order.unseen.is_empty() {
    names = order.unseen.map(id => game.combinations[id].name)
    sections.push("Never turned up: {names.join("{BriefMark.between_unseen.symbol} ")}")
  }

  sections.join(" {BriefMark.before_unseen.symbol} ") + "\n"
}
