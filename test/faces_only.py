#!/usr/bin/env python3
"""Prints games with and without their backs, and compares the pages."""
import random
from pathlib import Path

import game
from game_folder import print_cards, save_and_print

# A bare Esc with a key straight after it would be taken for that key with Alt.
ESCAPE = "\x1b[27u"


def print_sample(folder, setup_keys, then):
    def set_up(program):
        program.press("d" + setup_keys, then=then)
        program.press(ESCAPE, then="q quit")

    return print_cards(folder, options=["--sample"], prepare=set_up).pdf


def titles(pdf):
    design = {"frames": [{"area": dict(x=4, y=4, width=55, height=7)}]}
    return [[game.title_of(face, design) for face in page.copies] for page in pdf.pages]


def edit_and_print(folder, before, after, key):
    cards = Path(folder, "cards.csv")
    cards.write_text(cards.read_text().replace(before, after))
    return print_cards(folder, key).pdf


both = print_sample("both", "", then="faces and backs")
faces = print_sample("faces", "o", then="faces only")
assert faces.pages == both.pages[::2] and "/Duplex /Simplex " in faces.catalog
assert [(len(page.copies), len(page.cut_lines)) for page in faces.pages] == [(9, 9)] * 3

changed = edit_and_print("faces", "moon,1,", "moon,2,", "c")
assert titles(changed) == [["Smuggler"] * 3]
short = edit_and_print("faces", "Kraken,1", "Kraken,2", "m")
assert titles(short) == [["Kraken"] * 2]

mini = print_sample("mini", "os\x1544x68\rpf", then="short edge")
assert [len(page.copies) for page in mini.pages] == [12, 12, 3]
assert not any(face.is_upside_down for page in mini.pages for face in page.copies)

tides = print_sample("tides", "b\x15Tides\rf", then="short edge")
toggled = print_sample("toggled", "b\x15Tides\roof", then="short edge")
assert toggled.data == tides.data and len(toggled.cards("short_edge")) == 27 and len(tides.pages) == 6

# With faces only, backs that don't fit list no card and make no difference to the pages.
for seed in range(8):
    rng = random.Random(seed)
    design = game.random_design(rng)
    design["frames"][2]["style"]["smallest"] = 6
    cards = {f"C{n}": game.random_card(rng, f"C{n}") for n in range(20)}
    both = save_and_print(f"both{seed}", design, list(cards.values()))
    overfull = [card | {"back": "W" * 40 + " {nothing}"} for card in cards.values()]
    faces = save_and_print(f"faces{seed}", design | {"sides": "faces_only"}, overfull)
    assert faces.pdf.pages == both.pdf.pages[::2], seed
    assert faces.listed(cards) == both.listed(cards) and len(both.listed(cards)) < len(cards), seed
