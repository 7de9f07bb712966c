#!/usr/bin/env python3
"""Follows "A first game" in README.md, step by step."""
import time
from pathlib import Path

import game
from driver import Cardfit
from pdf_reader import Pdf

with Cardfit("--sample", "tides") as program:
    program.wait_for("12 cards, 27 copies")
    program.wait_for("2 don't fit")

    program.press("<<<", then="1 doesn't fit")
    program.press("\t\t\t\tJJJ", then="55×30 mm")
    program.press("<", then="all fit")

    program.press("pa", then="sheets-001.pdf has 27 copies on 3 sheets.")
    program.press("\r", then="* 0 changed")

    cards = Path("tides/cards.csv")
    edited = Path("tides/edited.csv")  # so that the program never reads half of the list
    edited.write_text(cards.read_text().replace("gain 2", "gain 3"))
    edited.replace(cards)
    deadline = time.monotonic() + 50
    while "* 1 changed" not in program.text():
        assert time.monotonic() < deadline, program.text()
        program.press("", then="q quit")

    program.press("pc", then="sheets-002.pdf has 3 copies on 1 sheet.")
    program.press("\r", then="* 0 changed")
    program.quit()

with Cardfit("tides") as program:
    program.wait_for("all fit")
    program.quit()

design = {"frames": [{"area": dict(x=4, y=4, width=55, height=7)}]}
printed = Pdf("tides/sheets-002.pdf").cards("long_edge")
assert [game.title_of(face, design) for face, _ in printed] == ["Smuggler"] * 3
