#!/usr/bin/env python3
"""Ten million deals come close to odds that were worked out without the program."""
import collections
import functools
import itertools
import math
import os
import pathlib
import re
import subprocess

DEALS = 10_000_000
DECKS = pathlib.Path(__file__).parent.parent / "decks"


def check(description, ways, all_hands):
    command = [os.environ["PROGRAM"], "-", "--seed", "1"]
    report = subprocess.run(command, input=description, stdout=subprocess.PIPE, check=True)
    rows = re.findall(r"^ *\d+  (.+?)  +([\d,]+)  1 in ", report.stdout.decode(), re.MULTILINE)
    assert [name for name, _ in rows] == sorted(ways, key=ways.get), rows
    for name, count in rows:
        chance = ways[name] / all_hands
        error = int(count.replace(",", "")) - DEALS * chance
        assert abs(error) < 4 * math.sqrt(DEALS * chance * (1 - chance)), (name, count, chance)


# The textbook counts for poker, each with those of the better hands that hold it.
check((DECKS / "poker.deck").read_bytes(), {
    "Straight flush": 40,
    "Four of a kind": 624,
    "Full house": 3_744,
    "Flush": 5_108 + 40,
    "Straight": 10_200 + 40,
    "Three of a kind": 54_912 + 3_744 + 624,
    "Two pair": 123_552 + 3_744,
    "Pair": 1_098_240 + 123_552 + 54_912 + 3_744 + 624,
}, math.comb(52, 5))

# An uneven deck that's small enough to try every hand of.
UNEVEN = b"""
suits: a b c
ranks: 0..5
copies of suit a: 2
copies of card 0 a: 3
copies of card 3 b: 0
hand: 5
wrap: around
Triplets = suited set 3
Two twins = suited set 2 + suited set 2
Split = flush 3 + flush 2
Run = run 5
Suited run = suited run 4
Run with a pair = run 4 + set 2
Run with a flush = run 5 + flush 4
Medley = suited run 3 + suited set 2 + set 3
"""


@functools.cache
def combinations_in(hand):
    def sizes(items):
        return sorted(collections.Counter(items).values(), reverse=True) + [0]

    def has_run(length, suits):
        held = {rank for rank, suit in hand if suit in suits}
        return any(all((low + step) % 6 in held for step in range(length)) for low in range(6))

    tests = {
        "Triplets": sizes(hand)[0] >= 3,
        "Two twins": sizes(hand)[1] >= 2,
        "Split": sizes(suit for _, suit in hand)[:2] == [3, 2],
        "Run": has_run(5, "abc"),
        "Suited run": any(has_run(4, suit) for suit in "abc"),
        "Run with a pair": has_run(4, "abc") and sizes(rank for rank, _ in hand)[0] >= 2,
        "Run with a flush": has_run(5, "abc") and sizes(suit for _, suit in hand)[0] >= 4,
        "Medley": any(has_run(3, suit) for suit in "abc")
        and sizes(hand)[0] >= 2
        and sizes(rank for rank, _ in hand)[0] >= 3,
    }
    return [name for name, is_held in tests.items() if is_held]


deck = [(rank, suit) for rank in range(6) for suit in "aabc"] + [(0, "a")]
deck.remove((3, "b"))
hands = list(itertools.combinations(deck, 5))
check(UNEVEN, collections.Counter(name for hand in hands for name in combinations_in(hand)), len(hands))


# The same deck with wild cards, each of which is tried as every card that the deck has.
@functools.cache
def combinations_with(real, wilds):
    if wilds == 0:
        return set(combinations_in(real))
    swaps = (combinations_with(tuple(sorted(real + (card,))), wilds - 1) for card in set(deck))
    return set().union(*swaps)


ways = collections.Counter()
hands = list(itertools.combinations(sorted(deck) + ["Joker"] * 2, 5))
for hand in hands:
    real = tuple(card for card in hand if card not in ("Joker", (2, "a")))
    ways.update(combinations_with(real, 5 - len(real)))
check(UNEVEN + b"jokers: 2\nwild: card 2 a\n", ways, len(hands))


# Poker with wild cards. Suits only matter to a flush, so the other hands go by their ranks.
@functools.cache
def poker_hands(ranks):
    if len(ranks) < 5:
        return set().union(*(poker_hands(tuple(sorted(ranks + (rank,)))) for rank in range(13)))
    most, second = (sorted(collections.Counter(ranks).values(), reverse=True) + [0])[:2]
    tests = {
        "Pair": most >= 2,
        "Two pair": second >= 2,
        "Three of a kind": most >= 3,
        "Straight": most == 1 and (ranks[4] - ranks[0] == 4 or ranks == (0, 1, 2, 3, 12)),
        "Full house": (most, second) == (3, 2),
        "Four of a kind": most >= 4,
        "Five of a kind": most == 5,
    }
    return {name for name, is_held in tests.items() if is_held}


def wild_poker_ways(real_ranks, wild_cards):
    ways = collections.Counter()
    for wilds in range(wild_cards + 1):
        for ranks in itertools.combinations_with_replacement(real_ranks, 5 - wilds):
            picks = math.comb(wild_cards, wilds)
            suitings = math.prod(math.comb(4, ranks.count(rank)) for rank in set(ranks))
            for name in poker_hands(ranks):
                ways[name] += picks * suitings

            # A flush's real cards are all of one suit, so their ranks are different.
            if len(set(ranks)) == len(ranks):
                ways["Flush"] += 4 * picks
                ways["Straight flush"] += 4 * picks * ("Straight" in poker_hands(ranks))
    return ways


def odds(ways, cards):
    return round(math.comb(cards, 5) / ways)


jokers = (DECKS / "jokers.deck").read_bytes()
ways = wild_poker_ways(range(13), 2)
assert (odds(ways["Flush"], 54), odds(ways["Full house"], 54)) == (263, 174)
check(jokers, ways, math.comb(54, 5))

ways = wild_poker_ways(range(1, 13), 4)
assert (odds(ways["Flush"], 52), odds(ways["Four of a kind"], 52)) == (149, 79)
check(jokers.replace(b"jokers: 2", b"wild: rank 2"), ways, math.comb(52, 5))
