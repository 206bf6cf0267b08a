#!/usr/bin/env python3
"""Ten million deals come close to odds that were worked out without the program."""
import collections
import itertools
import math
import os
import pathlib
import re
import subprocess

DEALS = 10_000_000
DECKS = pathlib.Path(__file__).parent.parent / "decks"


def check(description, ways, all_hands):
    command = [os.environ["PROGRAM"], "-", "--seed", "1"]
    report = subprocess.run(command, input=description, stdout=subprocess.PIPE, check=True)
    rows = re.findall(r"^ *\d+  (.+?)  +([\d,]+)  1 in ", report.stdout.decode(), re.MULTILINE)
    assert [name for name, _ in rows] == sorted(ways, key=ways.get), rows
    for name, count in rows:
        chance = ways[name] / all_hands
        error = int(count.replace(",", "")) - DEALS * chance
        assert abs(error) < 4 * math.sqrt(DEALS * chance * (1 - chance)), (name, count, chance)


# The textbook counts for poker, each with those of the better hands that hold it.
check((DECKS / "poker.deck").read_bytes(), {
    "Straight flush": 40,
    "Four of a kind": 624,
    "Full house": 3_744,
    "Flush": 5_108 + 40,
    "Straight": 10_200 + 40,
    "Three of a kind": 54_912 + 3_744 + 624,
    "Two pair": 123_552 + 3_744,
    "Pair": 1_098_240 + 123_552 + 54_912 + 3_744 + 624,
}, math.comb(52, 5))

# An uneven deck that's small enough to try every hand of.
UNEVEN = b"""
suits: a b c
ranks: 0..5
copies of suit a: 2
copies of card 0 a: 3
copies of card 3 b: 0
hand: 5
wrap: around
Triplets = suited set 3
Two twins = suited set 2 + suited set 2
Split = flush 3 + flush 2
Run = run 5
Suited run = suited run 4
Run with a pair = run 4 + set 2
"""


def combinations_in(hand):
    def sizes(items):
        return sorted(collections.Counter(items).values(), reverse=True) + [0]

    def has_run(length, suits):
        held = {rank for rank, suit in hand if suit in suits}
        return any(all((low + step) % 6 in held for step in range(length)) for low in range(6))

    tests = {
        "Triplets": sizes(hand)[0] >= 3,
        "Two twins": sizes(hand)[1] >= 2,
        "Split": sizes(suit for _, suit in hand)[:2] == [3, 2],
        "Run": has_run(5, "abc"),
        "Suited run": any(has_run(4, suit) for suit in "abc"),
        "Run with a pair": has_run(4, "abc") and sizes(rank for rank, _ in hand)[0] >= 2,
    }
    return [name for name, is_held in tests.items() if is_held]


deck = [(rank, suit) for rank in range(6) for suit in "aabc"] + [(0, "a")]
deck.remove((3, "b"))
hands = list(itertools.combinations(deck, 5))
check(UNEVEN, collections.Counter(name for hand in hands for name in combinations_in(hand)), len(hands))
