#!/usr/bin/env python3
"""Prints faces whose frames lie across each other, and checks that the cards that are listed are
just those whose ink in the PDF is spoiled. It takes the lines and their width from the PDF."""
import random
from collections import Counter
from itertools import combinations

import game
from pdf_reader import TOLERANCE


def random_design(rng):
    """Each frame has its own size of type, so each glyph shows which frame it's from."""
    design = game.random_design(rng)
    title, cost, rules, _, power, _ = design["frames"]
    design["frames"] = [title, cost, rules, power]
    for frame, points in zip(design["frames"], [11, 8, 7, 10]):
        frame["style"]["points"] = points
        frame["is_outlined"] = rng.random() < 0.8
    for frame in cost, power:
        frame["area"].update(x=rng.randint(0, 27), y=rng.randint(9, 36))
    return design


def overlap(one, other, slack):
    across = min(one.right, other.right) - max(one.left, other.left)
    down = min(one.bottom, other.bottom) - max(one.top, other.top)
    return min(across, down) > -slack


def lines_of(outline, width):
    return [
        outline._replace(right=outline.left + width),
        outline._replace(left=outline.right - width),
        outline._replace(bottom=outline.top + width),
        outline._replace(top=outline.bottom - width),
    ]


def is_struck(side, slack):
    lines = [line for outline in side.outlines for line in lines_of(outline, side.line_width)]
    return any(overlap(line, glyph, slack) for line in lines for glyph in side.glyphs)


def faults_of(face, back, design, card, slack):
    """The PDF's numbers are rounded, so ink that's within `slack` of other ink counts as on it."""
    wanted = sum(
        len(game.letters(card[frame["column"]], frame["kind"], frame["style"]["weight"]))
        for frame in design["frames"]
        if game.is_shown(frame, card)
    )
    faults = {
        "cut": len(face.glyphs) < wanted,
        "struck": is_struck(face, slack) or is_struck(back, slack),
        "collided": any(
            one.points != other.points and overlap(one, other, slack)
            for one, other in combinations(face.glyphs, 2)
        ),
    }
    return tuple(name for name, is_there in faults.items() if is_there)


seen = Counter()
for seed in range(30):
    rng = random.Random(seed)
    design = random_design(rng)
    cards = {f"C{n}": game.random_card(rng, f"C{n}") | {"quantity": 1} for n in range(30)}
    game.save(f"game{seed}", design, list(cards.values()))
    screen, printed = game.print_cards(f"game{seed}", design, "a")

    assert len(printed) == len(cards), seed
    for face, back in printed:
        title = game.title_of(face, design)
        is_listed = f"✗ {title} " in screen
        faults = faults_of(face, back, design, cards[title], TOLERANCE if is_listed else -TOLERANCE)
        assert is_listed == bool(faults), (seed, title, is_listed, faults)
        seen[faults] += 1

assert seen[("struck",)] > 50 and seen[()] > 50, seen
