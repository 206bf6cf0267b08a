import ../description { parse }
import ./helpers { complaint }

const too_hard =
  "1: with wild cards, a mix can have at most 1,000,000 ways to place its parts: use fewer parts"

fn mix_complaint(parts: Str, deck: Str) -> Text { complaint("Mix = {parts}\nhand: 20\n{deck}") }

test "a mix with too many ways to place its parts is refused, if any card is wild" {
  (parts, deck) = ("suited set 2 + run 2", "suits: 1..100\nranks: 1..100\nwrap: around\n")
  expect mix_complaint(parts, deck + "jokers: 1") == "accepted"

  larger = deck.replace("suits: 1..100", "suits: 1..101")
  expect mix_complaint(parts, larger) == "accepted"
  expect mix_complaint(parts, larger + each("jokers: 1", "wild: card 1 1")) == too_hard
}

test "equal parts count once, and sets and flushes only if a suit lacks a rank" {
  deck = "suits: a b c d\nranks: 1..13\njokers: 2\n"
  twins = "suited set 2 + ".repeat(4)
  expect mix_complaint(twins + "flush 5", deck + "copies of rank 3: 0") == "accepted"
  expect mix_complaint(twins + "set 3", deck) == "accepted"
  expect mix_complaint(twins + "set 3", deck + "copies of card 3 a: 0") == too_hard
  expect mix_complaint("suited set 3 + " + "suited set 2 + ".repeat(3) + "flush 5", deck)
    == too_hard
}

test "the limit doesn't apply to one kind of part, or to a mix that can't fit" {
  deck = "suits: 1..255\nranks: 1..255\njokers: 2\ncopies of rank 9: 0"
  twins = "suited set 2 + ".repeat(9)
  expect mix_complaint(twins + "suited set 2", deck) == "accepted"
  expect mix_complaint(twins + "suited set 2 + suited run 20 + run 20", deck) == too_hard
  expect mix_complaint(twins + "suited set 3 + run 2", deck) == "accepted"
}

const sample_decks = embed "../../decks/"

test "the sample decks are within the limit, with four jokers or their lowest rank wild" {
  for (_, bytes) in sample_decks {
    text = bytes.utf8_lossy().lines().filter(line => not line.starts_with("jokers")).join("\n")
    expect complaint(text + "\njokers: 4") == "accepted"
    expect complaint(text + "\nwild: rank {parse(text).ranks[0]}") == "accepted"
  }
}
