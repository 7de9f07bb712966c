#!/usr/bin/env python3
"""Prints faces with symbols, bold type, outlines and frames that only some cards show, and checks
every glyph and line in the PDFs against the card lists."""
import random
from collections import Counter

import game
from game_folder import save_and_print

for seed in range(10):
    rng = random.Random(seed)
    design = game.random_design(rng)
    cards = {f"C{n}": game.random_card(rng, f"C{n}") for n in range(30)}
    printing = save_and_print(f"game{seed}", design, list(cards.values()))

    copies, cut = Counter(), set()
    for face, back in printing.copies(design["flip"]):
        title = game.title_of(face, design)
        copies[title] += 1
        if not game.check_copy(face, back, design, cards[title]):
            cut.add(title)

    assert copies == {title: card["quantity"] for title, card in cards.items()}, seed
    listed = printing.listed(cards)
    assert cut == listed and 0 < len(cut) < len(cards), (seed, cut, listed)
