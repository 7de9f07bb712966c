#!/usr/bin/env python3
"""Prints faces whose frames lie across each other, and checks that the cards that are listed are
just those whose ink in the PDF is spoiled. It takes the lines and their width from the PDF."""
import random
from collections import Counter

import game
from game_folder import save_and_print
from pdf_reader import TOLERANCE
from spoiled_ink import faults_of


def random_design(rng):
    """Each frame has its own size of type, so each glyph shows which frame it's from."""
    design = game.random_design(rng)
    title, cost, rules, _, power, _ = design["frames"]
    design["frames"] = [title, cost, rules, power]
    for frame, points in zip(design["frames"], [11, 8, 7, 10]):
        frame["style"]["points"] = points
        frame["is_outlined"] = rng.random() < 0.8
    for frame in cost, power:
        frame["area"].update(x=rng.randint(0, 27), y=rng.randint(9, 36))
    return design


seen = Counter()
for seed in range(30):
    rng = random.Random(seed)
    design = random_design(rng)
    cards = {f"C{n}": game.random_card(rng, f"C{n}") | {"quantity": 1} for n in range(30)}
    printing = save_and_print(f"game{seed}", design, list(cards.values()))
    printed = printing.copies(design["flip"])

    assert len(printed) == len(cards), seed
    for face, back in printed:
        title = game.title_of(face, design)
        is_listed = printing.is_listed(title)
        faults = faults_of(face, back, design, cards[title], TOLERANCE if is_listed else -TOLERANCE)
        assert is_listed == bool(faults), (seed, title, is_listed, faults)
        seen[faults] += 1

assert seen[("struck",)] > 50 and seen[()] > 50, seen
