#!/usr/bin/env python3
"""Prints random decks with the built program, and checks the PDFs against the card lists."""
import random
from collections import Counter

from game_folder import save_and_print
from pdf_reader import TOLERANCE, are_near, glyphs_in

WORDS = "draw jiffy (a) Épée Ångström card, 10 discard opponent's WWWWWWWWWWWW 100% \n".split(" ")
PAPER = {"a4": (210, 297), "letter": (8.5 * 25.4, 11 * 25.4)}
DUPLEX = {"long_edge": "DuplexFlipLongEdge", "short_edge": "DuplexFlipShortEdge"}


def text_in(area, glyphs):
    return "".join(glyph.char for glyph in glyphs_in(area, glyphs))


def check_sheets(pdf, paper, flip):
    """Backs line up only on paper of the right size, and she cuts wherever the lines are."""
    assert f"/Duplex /{DUPLEX[flip]} " in pdf.catalog and "/PrintScaling /None " in pdf.catalog
    assert all(are_near((page.width, page.height), PAPER[paper]) for page in pdf.pages)
    for front, back in zip(pdf.pages[::2], pdf.pages[1::2], strict=True):
        assert not back.cut_lines
        for face, cut_line in zip(front.copies, front.cut_lines, strict=True):
            assert are_near(cut_line, (face.left, face.top, face.right, face.bottom))


def random_card(rng, title, word_count):
    quantity, rules = rng.randint(1, 4), " ".join(rng.choices(WORDS, k=word_count))
    return {"title": title, "quantity": quantity, "rules": rules, "back": f"B{title}"}


def check(seed, paper, flip):
    rng = random.Random(seed)
    width, height = rng.randint(40, 100), rng.randint(50, 120)
    title = {"x": 0, "y": 0, "width": width, "height": 5}
    rules = {"x": 2, "y": 8, "width": rng.randint(25, width - 2), "height": rng.randint(15, 30)}
    style = {"points": rng.randint(7, 11), "align": rng.choice(["left", "center", "right"])}
    frames = [{"column": "title", "area": title}, {"column": "rules", "area": rules, "style": style}]
    design = {"card": dict(width=width, height=height), "frames": frames, "paper": paper, "flip": flip}
    cards = {f"C{n}": random_card(rng, f"C{n}", word_count=n * n // 6) for n in range(30)}

    printing = save_and_print(f"game{seed}", design, list(cards.values()))
    check_sheets(printing.pdf, paper, flip)
    copies, cut = Counter(), set()
    for face, behind in printing.copies(flip):
        name = text_in(title, face.glyphs)
        copies[name] += 1
        if text_in(rules, face.glyphs) != "".join(cards[name]["rules"].split()):
            cut.add(name)
        assert "".join(glyph.char for glyph in behind.glyphs) == f"B{name}"
        assert abs(face.right - face.left - width) < TOLERANCE

    assert copies == {name: card["quantity"] for name, card in cards.items()}
    listed = printing.listed(cards)
    assert cut == listed and 0 < len(cut) < len(cards), (seed, cut, listed)


for seed in range(8):
    check(seed, paper=["a4", "letter"][seed % 2], flip=["long_edge", "short_edge"][seed // 2 % 2])
