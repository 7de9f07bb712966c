#!/usr/bin/env python3
"""Edits a game at random after each playtest, and prints only the cards that changed.

To say which cards those should be, it prints one of every card in a scratch folder, and compares
their ink with that of their last printing. So it doesn't rely on what the program puts in a look.
"""
import random
from collections import Counter

import game
from game_folder import save_and_print


def edit_card(rng, card):
    match rng.randrange(6):
        case 0 | 1:
            column = rng.choice(list(card)[1:])
            card[column] = game.random_cell(rng, column)
        case 2:
            card["quantity"] = rng.choice([0, 0, 1, 4])
        case 3:
            card["rules"] = card["rules"].replace(" ", "  ")
        case 4:
            card["rules"] += " draw"  # This may be cut off, or in a frame that's hidden.
        case 5:
            card["back"] = card["back"] or "Tides"


def edit_design(rng, design):
    frame = rng.choice(design["frames"][1:])
    match rng.randrange(8):
        case 0:
            frame["style"]["weight"] = "regular" if frame["style"]["weight"] == "bold" else "bold"
        case 1:
            frame["style"]["points"] -= 1
        case 2:
            frame["area"]["width"] -= 1
        case 3:
            frame["is_outlined"] = not frame["is_outlined"]
        case 4:
            frame["condition"] = rng.choice(game.CONDITIONS)
        case 5:
            design["frames"][1:] = rng.sample(design["frames"][1:], len(design["frames"]) - 1)
        case 6:
            design["paper"] = rng.choice(["a4", "letter"])
            design["flip"] = rng.choice(["long_edge", "short_edge"])
        case 7:
            design["back_text"] = rng.choice(["Tides", "Tide"])


def appearances(design, cards):
    one_of_each = [card | {"quantity": 1} for card in cards]
    printed = save_and_print("scratch", design, one_of_each).copies(design["flip"])
    return {game.title_of(face, design): game.appearance(face, back) for face, back in printed}


def play(seed, seen):
    rng = random.Random(seed)
    folder, design = f"game{seed}", game.random_design(rng)
    cards = [game.random_card(rng, f"C{n}") for n in range(12)]
    on_paper = {}
    for playtest in range(10):
        now = appearances(design, cards)
        changed = {title for title in now if now[title] != on_paper.get(title)}
        printing = save_and_print(folder, design, cards, "c")
        printed = printing.copies(design["flip"])
        where = seed, playtest
        assert {title for title in now if printing.mark_of(title) == "*"} == changed, where

        by_title = {card["title"]: card for card in cards}
        copies = Counter(game.title_of(face, design) for face, _ in printed)
        assert copies == Counter({title: by_title[title]["quantity"] for title in changed}), where
        for face, back in printed:
            title = game.title_of(face, design)
            assert game.appearance(face, back) == now[title], (where, title)
            assert game.check_copy(face, back, design, by_title[title]) or printing.is_listed(title)

        seen["some but not all"] += 0 < len(copies) < len(cards)
        seen["changed but left out"] += len(changed - set(copies))
        on_paper |= {title: now[title] for title in copies}

        for card in rng.sample(cards, 4):
            edit_card(rng, card)
        edit_design(rng, design)
        rng.shuffle(cards)
        if rng.random() < 0.3:
            cards[0] = game.random_card(rng, f"N{playtest}")


seen = Counter()
for seed in range(8):
    play(seed, seen)
assert seen["some but not all"] > 40 and seen["changed but left out"] > 5, seen
