#!/usr/bin/env python3
"""In a familiar deck, ten million deals of a mix take less than a minute on four cores."""
import os
import random
import resource
import subprocess

# A second of one core for these deals is a minute of four cores for ten million.
DEALS = 42_000
SECONDS = 1

POKER = "suits: S H D C\nranks: 2..10 J Q K A\n"
DECKS = [
    POKER + "jokers: 2\n",
    POKER + "wild: rank 2\n",
    POKER + "jokers: 4\nwild: rank 2\n",
    POKER + "jokers: 4\nwild: rank 2\ncopies of card 7 H: 0\ncopies of card Q S: 0\n",
    POKER + "jokers: 4\nwild: rank 2\ncopies: 2\n",  # canasta
    "suits: a b c d e\nranks: 3..10 J Q K\ncopies: 2\njokers: 6\nwild: rank K\n",  # Five Crowns
    "suits: a b c\nranks: 1..9\ncopies: 4\njokers: 8\n",  # mahjong
    "suits: a b c d\nranks: 0..12\ncopies: 2\ncopies of rank 0: 1\njokers: 8\n",  # Uno
]

# For each shape, the most parts that a mix has, and their sizes.
SHAPES = {
    "run": (1, range(3, 14)),
    "suited run": (1, range(2, 8)),
    "suited set": (4, [1, 2, 2, 2, 2, 3, 3, 4]),
    "set": (4, [1, 2, 2, 2, 3, 3, 4, 5, 6]),
    "flush": (3, range(1, 10)),
}


def random_description(rng):
    shapes = rng.sample(list(SHAPES), rng.choice([2, 2, 3, 3, 3, 4, 5]))
    if rng.random() < 0.5:  # These two compete most for wild cards.
        shapes = ["run", "suited set", *shapes[2:]]
    parts = []
    for shape in dict.fromkeys(shapes):
        most, sizes = SHAPES[shape]
        parts += [f"{shape} {rng.choice(sizes)}" for _ in range(rng.randint(1, most))]
    hand, wrap = rng.randint(7, 20), rng.choice(["no", "ace", "around"])
    return f"{rng.choice(DECKS)}hand: {hand}\nwrap: {wrap}\nX = {' + '.join(parts)}\n"


def limit_time():
    resource.setrlimit(resource.RLIMIT_CPU, (SECONDS, SECONDS))


rng = random.Random(1)
command = [os.environ["PROGRAM"], "-", "--seed", "1", "--deals", str(DEALS)]
dealt, slow = 0, []
for _ in range(1500):
    text = random_description(rng)
    run = subprocess.run(command, input=text, text=True, capture_output=True, preexec_fn=limit_time)
    if run.returncode < 0:
        slow.append(text)
    elif run.returncode == 0:
        dealt += 1
    else:
        assert "at most 1,000,000 ways" in run.stderr, (text, run.stderr)

assert not slow, f"{len(slow)} mixes ran out of time, such as:\n{slow[0]}"
assert dealt > 1000, f"only {dealt} mixes were dealt"
