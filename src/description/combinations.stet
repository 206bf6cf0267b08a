// Reads the combinations, and points out those that can't be counted or printed.
must only panic explicitly

import ../brief_marks { has_brief_mark, list_brief_marks }
import ../game { Combination, Game, Part, Shape }
import ../stock { Stock }
import ../swaps
import ./entries { Entries, Entry, Mistake, read_size }

fn read_part(entry: Entry, text: Str) -> Part {
  (words, size) = text.cut_last(' ')
  (some(shape), some(digits)) = (Shape.all.first_where(shape => shape.words == words), size) else {
    shapes = Shape.all.map(shape => "{shape.words} N").join(", ")
    fail entry.mistake("\"{text}\" isn't a part: join {shapes} with +")
  }

  Part { shape, size: read_size(entry, digits, "a {shape.words}") }
}

fn read_combination(entry: Entry) -> Combination {
  if entry.key.is_empty() {
    fail entry.mistake("the combination needs a name before the =")
  }

  parts = entry.value.split('+').map(text => read_part(entry, text.trim()))
  for shape in Shape.all.filter(shape => shape.is_run()) {
    if parts.count(part => part.shape == shape) > 1 {
      fail entry.mistake("a combination can have only one {shape.words}")
    }
  }

  Combination { name: entry.key, parts }
}

pub fn read_combinations(entries: Entries) -> List<Combination> {
  if entries.combinations.is_empty() {
    fail Mistake { line: none, message: "there's no combination, such as \"Pair = set 2\"" }
  }

  entries.combinations.map((_, entry) => read_combination(entry))
}

fn source_of(entries: Entries, combination: Combination) -> Entry {
  entries.combinations.get(combination.name) else panic("it was read from a line")
}

pub fn check_mixes(entries: Entries, game: Game) {
  if not game.has_wild_cards() { return }
  stock = Stock.new(game)
  for combination in game.combinations {
    if not swaps.is_too_hard(stock, combination.parts, game.hand_size) { continue }
    entry = source_of(entries, combination)
    limit = swaps.max_ways.with_commas()
    fail entry.mistake(
      "with wild cards, a mix can have at most {limit} ways to place its parts: use fewer parts"
    )
  }
}

pub fn check_names_for_brief(entries: Entries, game: Game) {
  claim if succeeds {
    every combination in game.combinations { not has_brief_mark(combination.name) }
  }

  for combination in game.combinations {
    if not has_brief_mark(combination.name) { continue }
    fail source_of(entries, combination).mistake(
      "rename \"{combination.name}\": with --brief, a name can't have {list_brief_marks()} in it"
    )
  }
}
