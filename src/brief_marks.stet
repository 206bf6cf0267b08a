// The marks that a --brief line puts between the names of combinations.
must only panic explicitly

pub table BriefMark | symbol: Str {
  beats             | ">"
  too_close         | "≈"
  before_unseen     | "|"
  between_unseen    | ";"
}

pub fn has_brief_mark(name: Str) -> Bool { BriefMark.all.any(mark => name.contains(mark.symbol)) }

// Lists the marks for a message, as in "a, b or c".
pub fn list_brief_marks() -> Text {
  symbols = BriefMark.all.map(mark => mark.symbol)
  last = symbols.size - 1
  "{symbols[..last].join(", ")} or {symbols[last]}"
}
