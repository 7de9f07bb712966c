#!/usr/bin/env python3
"""Resizes and prints a deck far larger than a real one, and says how long that took."""
import csv
import json
import os
import time

from driver import Cardfit
from pdf_reader import Pdf

CARDS = 2000
RULES = "Draw two cards, then discard one and gain {coin}. "

os.mkdir("game")
with open("game/cards.csv", "w", newline="") as file:
    rows = [
        [f"Card {n}", 3, "2 coin", RULES * (n % 4), "sword moon", "note"] for n in range(CARDS - 1)
    ]
    rows.append(["Tome", 9999, "99 coin", RULES * 1000, "star " * 1000])
    csv.writer(file).writerows([["title", "quantity", "cost", "rules", "symbols", ""], *rows])


def timed(what, work):
    start = time.monotonic()
    work()
    print(f"{what}: {time.monotonic() - start:.2f} s")


with Cardfit("game") as program:
    timed("opening", lambda: program.wait_for("1 doesn't fit"))
    timed("19 resizes", lambda: program.press("\t\t\t" + "K" * 19, then="55×8 mm"))
    program.press("", then="1,500 don't fit")
    program.press("", then="and 1,998 more warnings")
    timed("printing", lambda: program.press("pa", then="sheets-001.pdf"))
    program.press("\r", then="* 0 changed")
    program.quit()

pages = Pdf("game/sheets-001.pdf").pages
assert sum(len(page.copies) for page in pages[::2]) == 3 * (CARDS - 1) + 9999

# The rules may now have any size at all, which is the most that there can be to try.
with open("game/template.json") as file:
    design = json.load(file)
design["frames"][3]["style"].update(points=144, smallest=4)
with open("game/template.json", "w") as file:
    json.dump(design, file)

with Cardfit("game") as program:
    timed("opening with type that shrinks", lambda: program.wait_for("1 doesn't fit"))
    timed("19 resizes", lambda: program.press("\t\t\t" + "J" * 19, then="55×27 mm"))
    program.press("p", then="1,500 cards have shrunk type, down to 4 pt.")
    timed("printing", lambda: program.press("c", then="sheets-002.pdf"))
    program.press("\r", then="* 0 changed")
    program.quit()

with open("game/template.json") as file:
    design = json.load(file)
with open("game/template.json", "w") as file:
    json.dump(design | {"sides": "faces_only"}, file)

with Cardfit("game") as program:
    timed("opening with faces only", lambda: program.wait_for("* 0 changed"))
    timed("19 resizes", lambda: program.press("\t\t\t" + "K" * 19, then="55×8 mm"))
    timed("printing", lambda: program.press("pa", then="sheets-003.pdf"))
    program.press("\r", then="* 0 changed")
    program.quit()

faces = Pdf("game/sheets-003.pdf").pages
assert [len(page.copies) for page in faces] == [len(page.copies) for page in pages[::2]]
