#!/usr/bin/env python3
"""Prints each character of both fonts on a card of its own. It has to print with its own outline,
and two cards have to have the same look just when they have the same ink."""
import json
import unicodedata
from collections import defaultdict

from game_folder import save_and_print
from pdf_reader import glyphs_in, source_font

WEIGHTS = "regular", "bold"
AREA = dict(x=0, y=0, width=20, height=20)


def is_printable(char, weight):
    """Leaves out the characters that NOTES.md says are refused, and those with no ink."""
    font = source_font(weight)
    return (
        font.shape(font.ids[char])
        and unicodedata.normalize("NFC", char) == char
        and unicodedata.category(char)[0] not in "CMZ"
        and not unicodedata.name(char).startswith(("ARABIC", "EXTENDED ARABIC", "HEBREW", "NKO"))
        and unicodedata.bidirectional(char) not in ("R", "AL")
    )


letters = [(char, w) for w in WEIGHTS for char in source_font(w).ids if is_printable(char, w)]
cards = [
    {"name": n, "regular": "", "bold": ""} | {weight: char}
    for n, (char, weight) in enumerate(letters)
]
frames = [{"column": weight, "area": AREA, "style": {"weight": weight}} for weight in WEIGHTS]
design = {"card": dict(width=20, height=20), "frames": frames, "back_text": "", "flip": "long_edge"}
printing = save_and_print("game", design, cards)
printed = printing.copies(design["flip"])
assert "all fit" in printing.screen and len(printed) > 9000, printing.screen
with open("game/printed.json") as file:
    looks = [card["look"] for card in json.load(file)["cards"]]

by_ink, by_look = defaultdict(set), defaultdict(set)
for (char, weight), (face, _), look in zip(letters, printed, looks, strict=True):
    [glyph] = glyphs_in(AREA, face.glyphs)
    assert glyph.shape == source_font(weight).shape(source_font(weight).ids[char]), (char, weight)
    by_ink[glyph.shape, glyph.x, glyph.y].add((char, weight))
    by_look[look].add((char, weight))

differences = {*map(frozenset, by_ink.values())} ^ {*map(frozenset, by_look.values())}
assert not differences, (len(differences), sorted(map(sorted, differences))[:9])
