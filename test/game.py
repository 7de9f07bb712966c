"""A random game with every kind of frame, and what its cards should look like by the README."""
import re

from pdf_reader import are_near, glyphs_in, source_font

BLACK = (0, 0, 0)
SYMBOLS = {
    "coin": ("◉", (200, 140, 0)),
    "heart": ("♥", (200, 30, 40)),
    "leaf": ("☘", (30, 130, 60)),
    "gem": ("◆", (30, 100, 200)),
    "moon": ("☾", (130, 60, 170)),
    "sword": ("⚔", BLACK),
}
WORDS = "draw jiffy Épée card, 10 discard opponent's {coin} 2{heart}: {sword}. \n".split(" ")
CONDITIONS = [
    {"filled": "power"},
    {"empty": "cost"},
    {"equals": ["type", "unit"]},
    {"differs": ["type", "Event"]},
]


def random_cell(rng, column):
    def row(most):
        items = [rng.choice(["", "2 ", "3 "]) + name for name in SYMBOLS] + ["+", "120"]
        return ", ".join(rng.choices(items, k=rng.randint(0, most)))

    return {
        "quantity": rng.randint(1, 3),
        "type": rng.choice(["Unit", "UNIT", "Event", ""]),
        "cost": row(2),
        "loot": row(7),
        "rules": " ".join(rng.choices(WORDS, k=rng.randint(0, 16))),
        "power": rng.choice(["", "1", "12", "1234567890"]),
        "back": rng.choice(["", "", "Event", "{moon} 2"]),
        "notes": str(rng.random()),
    }[column]


def random_card(rng, title):
    columns = "quantity type cost loot rules power back notes".split()
    return {"title": title} | {column: random_cell(rng, column) for column in columns}


def random_design(rng):
    """The frames are apart, so each glyph shows which frame it's from. A title always fits."""

    def frame(column, kind, x, y, width, height):
        style = {
            "points": rng.randint(8, 12),
            "weight": rng.choice(["regular", "bold"]),
            "align": rng.choice(["left", "center", "right"]),
            "anchor": rng.choice(["top", "middle", "bottom"]),
        }
        area = dict(x=x, y=y, width=width, height=height)
        return dict(column=column, kind=kind, area=area, style=style, is_outlined=rng.random() < 0.5)

    frames = [
        frame("title", "text", 0, 0, 25, 9),
        frame("cost", "symbols", 27, 0, 28, 9),
        frame("rules", "text", 2, 11, rng.randint(40, 52), 25),
        frame("loot", "symbols", 2, 38, rng.randint(25, 35), 14),
        frame("power", "text", 40, 38, 15, 9),
        frame("type", "text", 2, 54, 25, 8),
    ]
    for conditional, condition in zip(frames[2:], rng.sample(CONDITIONS, 4)):
        conditional["condition"] = condition
    return {
        "card": dict(width=rng.randint(55, 75), height=rng.randint(62, 100)),
        "frames": frames,
        "back_text": "Tides",
        "paper": rng.choice(["a4", "letter"]),
        "flip": rng.choice(["long_edge", "short_edge"]),
    }


def is_shown(frame, card):
    match frame.get("condition"):
        case {"filled": column}:
            return card[column] != ""
        case {"empty": column}:
            return card[column] == ""
        case {"equals": [column, value]}:
            return card[column].lower() == value.lower()
        case {"differs": [column, value]}:
            return card[column].lower() != value.lower()
    return True


def letters(cell, kind, weight):
    """Returns the shape and color of each glyph that the cell stands for."""
    if kind == "symbols":
        cell = re.sub(r"\b(\d\d?) ([a-z]+)", lambda found: f"{found[2]} " * int(found[1]), cell)
        cell = re.sub("[a-z]+", r"{\g<0>}", cell.replace(",", " "))
    glyphs = []
    for name, char in re.findall(r"\{(\w+)\}|(\S)", cell):
        font = source_font("regular" if name else weight)
        char, color = SYMBOLS[name] if name else (char, BLACK)
        glyphs.append((font.shape(font.ids[char]), color))
    return glyphs


def title_of(face, design):
    return "".join(glyph.char for glyph in glyphs_in(design["frames"][0]["area"], face.glyphs))


def check_copy(face, back, design, card):
    """Checks that the copy has the card's ink and no other. Returns false if it lost any."""
    size = design["card"]["width"], design["card"]["height"]
    for side in face, back:
        assert are_near((side.right - side.left, side.bottom - side.top), size)

    is_whole, accounted_for, outlines = True, 0, []
    for frame in [frame for frame in design["frames"] if is_shown(frame, card)]:
        area, style = frame["area"], frame["style"]
        printed = glyphs_in(area, face.glyphs)
        wanted = letters(card[frame["column"]], frame["kind"], style["weight"])
        remaining = iter(wanted)
        assert all((glyph.shape, glyph.color) in remaining for glyph in printed), (card, frame)
        assert all(abs(glyph.points - style["points"]) < 0.01 for glyph in printed)
        is_whole &= len(printed) == len(wanted)
        accounted_for += len(printed)
        if frame["is_outlined"]:
            x, y = area["x"], area["y"]
            outlines.append((x, y, x + area["width"], y + area["height"]))

    assert accounted_for == len(face.glyphs), card
    assert len(face.outlines) == len(outlines), card
    assert all(any(are_near(drawn, outline) for drawn in face.outlines) for outline in outlines)

    wanted = letters(card["back"] or design["back_text"], "text", "bold")
    assert [(glyph.shape, glyph.color) for glyph in back.glyphs] == wanted, card
    [outline] = back.outlines
    assert are_near(outline, (3, 3, size[0] - 3, size[1] - 3))
    return is_whole


def appearance(face, back):
    """Returns all that can be seen of a copy once it's cut out."""
    return [
        (
            round(side.right - side.left),
            round(side.bottom - side.top),
            {(glyph.shape, glyph.x, glyph.y, glyph.points, glyph.color) for glyph in side.glyphs},
            set(side.outlines),
        )
        for side in (face, back)
    ]
