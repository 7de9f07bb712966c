"""Finds spoiled ink on a printed copy, on which no two frames have the same size of type."""
from itertools import combinations

import game


def overlap(one, other, slack):
    across = min(one.right, other.right) - max(one.left, other.left)
    down = min(one.bottom, other.bottom) - max(one.top, other.top)
    return min(across, down) > -slack


def lines_of(outline, width):
    return [
        outline._replace(right=outline.left + width),
        outline._replace(left=outline.right - width),
        outline._replace(bottom=outline.top + width),
        outline._replace(top=outline.bottom - width),
    ]


def is_struck(side, slack):
    lines = [line for outline in side.outlines for line in lines_of(outline, side.line_width)]
    return any(overlap(line, glyph, slack) for line in lines for glyph in side.glyphs)


def faults_of(face, back, design, card, slack):
    """The PDF's numbers are rounded, so ink that's within `slack` of other ink counts as on it."""
    wanted = sum(
        len(game.letters(card[frame["column"]], frame["kind"], frame["style"]["weight"]))
        for frame in design["frames"]
        if game.is_shown(frame, card)
    )
    faults = {
        "cut": len(face.glyphs) < wanted,
        "struck": is_struck(face, slack) or is_struck(back, slack),
        "collided": any(
            one.points != other.points and overlap(one, other, slack)
            for one, other in combinations(face.glyphs, 2)
        ),
    }
    return tuple(name for name, is_there in faults.items() if is_there)
