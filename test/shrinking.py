#!/usr/bin/env python3
"""Prints faces whose frames lie across each other and may shrink, and reads the sizes from the PDFs.

To say what size a card needs, it prints the same deck with type that can't shrink.
"""
import copy
import random
from collections import Counter

import game
from game_folder import save_and_print
from pdf_reader import TOLERANCE
from spoiled_ink import faults_of

# No two frames share a size, so each glyph shows which frame it's from.
SIZES = {"title": (16, 16), "cost": (10, 12), "rules": (6, 9), "power": (13, 15)}


def random_design(rng):
    design = game.random_design(rng)
    title, cost, rules, _, power, _ = design["frames"]
    design["frames"] = [title, *rng.sample([cost, rules, power], 3)]
    for frame in design["frames"]:
        frame["style"]["points"] = SIZES[frame["column"]][1]
    rules["area"]["height"] = rng.randint(9, 16)
    for frame in cost, power:
        frame["area"].update(x=rng.randint(10, 27), y=rng.randint(14, 30))
    return design


def restyled(design, columns, change):
    design = copy.deepcopy(design)
    for frame in design["frames"]:
        if frame["column"] in columns:
            frame["style"] |= change(*SIZES[frame["column"]])
    return design


def print_deck(design, cards):
    """Returns the appearance of each card that isn't listed, and the sizes in each card's rules."""
    printing = save_and_print("game", design, list(cards.values()))
    printed = printing.copies(design["flip"])
    assert len(printed) == len(cards)
    fitting, rules_sizes = {}, {}
    for face, back in printed:
        title = game.title_of(face, design)
        is_listed = printing.is_listed(title)
        faults = faults_of(face, back, design, cards[title], TOLERANCE if is_listed else -TOLERANCE)
        assert is_listed == bool(faults), (title, faults)

        sizes = {round(glyph.points, 1) for glyph in face.glyphs}
        by_frame = {
            column: [size for size in sizes if least <= size <= most]
            for column, (least, most) in SIZES.items()
        }
        assert sum(map(len, by_frame.values())) == len(sizes), (title, sizes)
        assert all(len(found) <= 1 for found in by_frame.values()), (title, sizes)
        assert all(size % 0.5 == 0 for size in sizes), (title, sizes)
        rules_sizes[title] = max(by_frame["rules"], default=None)
        if not is_listed:
            fitting[title] = game.appearance(face, back)
    return fitting, rules_sizes


def shrinking(design, columns):
    return restyled(design, columns, lambda least, _: {"smallest": least})


seen = Counter()
for seed in range(12):
    rng = random.Random(seed)
    design = random_design(rng)
    cards = {f"C{n}": game.random_card(rng, f"C{n}") | {"quantity": 1} for n in range(30)}

    # A card that fits without shrinking keeps its ink.
    unshrunk, _ = print_deck(design, cards)
    shrunk, _ = print_deck(shrinking(design, ["cost", "rules", "power"]), cards)
    assert all(shrunk.get(title) == ink for title, ink in unshrunk.items()), seed
    seen["kept"] += len(unshrunk)
    seen["mended"] += len(shrunk) - len(unshrunk)
    seen["still listed"] += len(cards) - len(shrunk)

    # If a card fits at some full size, its rules shrink no further, and at that size print alike.
    shrunk, sizes = print_deck(shrinking(design, ["rules"]), cards)
    for points in range(6, 9):
        fixed, _ = print_deck(restyled(design, ["rules"], lambda *_: {"points": points}), cards)
        for title, ink in fixed.items():
            assert title in shrunk and (sizes[title] or points) >= points, (seed, title)
            if sizes[title] == points:
                assert shrunk[title] == ink, (seed, title)
                seen["compared"] += 1

assert min(seen.values()) > 10 and len(seen) == 4, seen
