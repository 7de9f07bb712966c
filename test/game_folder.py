"""Saves a game in a folder, and prints it with the built program."""
import csv
import json
import re
from dataclasses import dataclass
from pathlib import Path

from driver import Cardfit
from pdf_reader import Pdf


@dataclass
class Printing:
    screen: str  # just before the printing
    pdf: Pdf | None  # None if there was nothing to print

    def is_listed(self, title):
        return f"✗ {title} " in self.screen

    def listed(self, titles):
        return set(filter(self.is_listed, titles))

    def mark_of(self, title):
        """Returns the * or + that the list of cards shows for a card, if any."""
        return re.search(rf" {title} +([*+]?) *×", self.screen)[1]

    def copies(self, flip):
        """Returns the face and the back of each copy."""
        return self.pdf.cards(flip) if self.pdf else []


def save(folder, design, cards):
    Path(folder).mkdir(exist_ok=True)
    Path(folder, "template.json").write_text(json.dumps(design))
    with open(f"{folder}/cards.csv", "w", encoding="utf-8", newline="") as file:
        writer = csv.DictWriter(file, list(cards[0]))
        writer.writeheader()
        writer.writerows(cards)


def print_cards(folder, key="a", options=(), prepare=lambda program: None):
    """Opens the game, lets `prepare` press keys, prints with that key of the dialog, and quits."""
    earlier = set(Path(folder).glob("*.pdf"))
    with Cardfit(*options, folder, rows=60) as program:
        program.wait_for("q quit")
        prepare(program)
        program.press("", then="q quit")
        screen = program.text()
        program.press("p" + key, then="Enter close")
        report = program.text()
        program.press("\r", then="q quit")
        program.quit()

    made = set(Path(folder).glob("*.pdf")) - earlier
    if not made:
        return Printing(screen, None)
    [path] = made
    assert path.name == f"sheets-{len(earlier) + 1:03}.pdf" and path.name in report, path
    return Printing(screen, Pdf(path))


def save_and_print(folder, design, cards, key="a"):
    save(folder, design, cards)
    return print_cards(folder, key)
