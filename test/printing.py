#!/usr/bin/env python3
"""Prints random decks with the built program, and checks the PDFs against the card lists."""
import csv
import json
import os
import random
from collections import Counter

from driver import Cardfit
from pdf_reader import Pdf

WORDS = "draw jiffy (a) Épée Ångström card, 10 discard opponent's WWWWWWWWWWWW 100% \n".split(" ")
TOLERANCE = 0.002  # mm, since the PDF rounds to a thousandth of a point


def text_in(area, glyphs):
    """Returns the letters whose ink is wholly inside the area."""
    return "".join(
        glyph.char
        for glyph in glyphs
        if area["x"] - TOLERANCE <= glyph.left
        and area["y"] - TOLERANCE <= glyph.top
        and glyph.right <= area["x"] + area["width"] + TOLERANCE
        and glyph.bottom <= area["y"] + area["height"] + TOLERANCE
    )


def middle(copy):
    return (copy.left + copy.right) / 2, (copy.top + copy.bottom) / 2


def check(seed, paper, flip):
    rng = random.Random(seed)
    width, height = rng.randint(40, 100), rng.randint(50, 120)
    title = {"x": 0, "y": 0, "width": width, "height": 5}
    rules = {"x": 2, "y": 8, "width": rng.randint(25, width - 2), "height": rng.randint(15, 30)}
    style = {"points": rng.randint(7, 11), "align": rng.choice(["left", "center", "right"])}
    frames = [{"column": "title", "area": title}, {"column": "rules", "area": rules, "style": style}]
    design = {"card": dict(width=width, height=height), "frames": frames, "paper": paper, "flip": flip}
    cards = {
        f"C{n}": (rng.randint(1, 4), " ".join(rng.choices(WORDS, k=n * n // 6))) for n in range(30)
    }

    game = f"game{seed}"
    os.mkdir(game)
    with open(f"{game}/template.json", "w") as file:
        json.dump(design, file)
    with open(f"{game}/cards.csv", "w", encoding="utf-8", newline="") as file:
        rows = [[name, quantity, text, f"B{name}"] for name, (quantity, text) in cards.items()]
        csv.writer(file).writerows([["title", "quantity", "rules", "back"], *rows])
    with Cardfit(game, rows=60) as program:
        program.wait_for("q quit")
        program.press("", then="q quit")
        listed = {name for name in cards if f"✗ {name} " in program.text()}
        program.press("pa", then="sheets-001.pdf")
        program.press("\r", then="q quit")
        program.quit()

    pages = Pdf(f"{game}/sheets-001.pdf").pages
    assert len(pages) % 2 == 0
    copies, cut = Counter(), set()
    for front, back in zip(pages[::2], pages[1::2]):
        assert len(front.copies) == len(back.copies)
        for face in front.copies:
            name = text_in(title, face.glyphs)
            copies[name] += 1
            if text_in(rules, face.glyphs) != "".join(cards[name][1].split()):
                cut.add(name)

            # Push a pin through the middle of the card, and see what it comes out of.
            x, y = middle(face)
            x, y = (front.width - x, y) if flip == "long_edge" else (x, front.height - y)
            [behind] = [
                copy
                for copy in back.copies
                if abs(middle(copy)[0] - x) < TOLERANCE and abs(middle(copy)[1] - y) < TOLERANCE
            ]
            assert "".join(glyph.char for glyph in behind.glyphs) == f"B{name}"
            assert behind.is_upside_down == (flip == "short_edge")
            assert abs(face.right - face.left - width) < TOLERANCE

    assert copies == {name: quantity for name, (quantity, _) in cards.items()}
    assert cut == listed and 0 < len(cut) < len(cards), (seed, cut, listed)


for seed in range(8):
    check(seed, paper=["a4", "letter"][seed % 2], flip=["long_edge", "short_edge"][seed // 2 % 2])
