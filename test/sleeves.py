#!/usr/bin/env python3
"""Prints games with and without their backs, and compares the pages."""
import random
from pathlib import Path

import game
from driver import Cardfit
from pdf_reader import Pdf

# A bare Esc with a key straight after it would be taken for that key with Alt.
ESCAPE = "\x1b[27u"


def print_to(program, key, path):
    program.press("p" + key, then="Enter close")
    program.press("\r", then="q quit")
    return Pdf(path)


def print_sample(folder, setup_keys, then):
    with Cardfit("--sample", folder) as program:
        program.wait_for("q quit")
        program.press("d" + setup_keys, then=then)
        program.press(ESCAPE, then="q quit")
        pdf = print_to(program, "a", f"{folder}/sheets-001.pdf")
        program.quit()
    return pdf


def titles(pdf):
    design = {"frames": [{"area": dict(x=4, y=4, width=55, height=7)}]}
    return [[game.title_of(face, design) for face in page.copies] for page in pdf.pages]


def edit_and_print(folder, before, after, key, name):
    cards = Path(folder, "cards.csv")
    cards.write_text(cards.read_text().replace(before, after))
    with Cardfit(folder) as program:
        program.wait_for("q quit")
        pdf = print_to(program, key, f"{folder}/{name}")
        program.quit()
    return pdf


both = print_sample("both", "", then="faces and backs")
faces = print_sample("faces", "o", then="faces only")
assert faces.pages == both.pages[::2] and "/Duplex /Simplex " in faces.catalog
assert [(len(page.copies), len(page.cut_lines)) for page in faces.pages] == [(9, 9)] * 3

changed = edit_and_print("faces", "moon,1,", "moon,2,", "c", "sheets-002.pdf")
assert titles(changed) == [["Smuggler"] * 3]
short = edit_and_print("faces", "Kraken,1", "Kraken,2", "m", "sheets-003.pdf")
assert titles(short) == [["Kraken"] * 2]

mini = print_sample("mini", "os\x1544x68\rpf", then="short edge")
assert [len(page.copies) for page in mini.pages] == [12, 12, 3]
assert not any(face.is_upside_down for page in mini.pages for face in page.copies)

tides = print_sample("tides", "b\x15Tides\rf", then="short edge")
toggled = print_sample("toggled", "b\x15Tides\roof", then="short edge")
assert toggled.data == tides.data and len(toggled.cards("short_edge")) == 27 and len(tides.pages) == 6


def print_game(folder, design, cards):
    """Returns the titles of the cards that are listed, and the PDF."""
    game.save(folder, design, cards)
    with Cardfit(folder, rows=60) as program:
        program.wait_for("q quit")
        program.press("", then="q quit")
        listed = {card["title"] for card in cards if f"✗ {card['title']} " in program.text()}
        pdf = print_to(program, "a", f"{folder}/sheets-001.pdf")
        program.quit()
    return listed, pdf


# With faces only, backs that don't fit list no card and make no difference to the pages.
for seed in range(8):
    rng = random.Random(seed)
    design = game.random_design(rng)
    design["frames"][2]["style"]["smallest"] = 6
    cards = [game.random_card(rng, f"C{n}") for n in range(20)]
    listed, both = print_game(f"both{seed}", design, cards)
    overfull = [card | {"back": "W" * 40 + " {nothing}"} for card in cards]
    listed_now, faces = print_game(f"faces{seed}", design | {"sides": "faces_only"}, overfull)
    assert faces.pages == both.pages[::2], seed
    assert listed_now == listed and len(listed) < len(cards), seed
