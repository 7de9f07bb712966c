"""Reads back the PDFs that the program writes, down to the ink of each glyph in its embedded font.

Lengths are in millimeters from the top left corner.
"""
import re
import struct
from collections import namedtuple
from functools import cache
from itertools import accumulate
from pathlib import Path

MM = 25.4 / 72
TOLERANCE = 0.002  # mm, since the PDF rounds to a thousandth of a point

# A glyph's `shape` is its outline in the embedded font, and `x` and `y` are where the pen is.
Glyph = namedtuple("Glyph", "char left top right bottom shape x y points color")
Outline = namedtuple("Outline", "left top right bottom")  # the outer edge of the line
Copy = namedtuple("Copy", "glyphs outlines line_width left top right bottom is_upside_down")
Page = namedtuple("Page", "width height copies cut_lines")


class Font:
    def __init__(self, file):
        self.file = file
        entries = [self.read("4sIII", 12 + 16 * i) for i in range(self.read("H", 4)[0])]
        self.tables = {tag: start for tag, _, start, _ in entries}
        cmap = self.tables[b"cmap"]
        count = self.read("H", cmap + 2)[0]
        subtables = [cmap + self.read("I", cmap + 8 + 8 * i)[0] for i in range(count)]
        ranges = next(at for at in subtables if self.read("H", at)[0] == 12)
        self.chars, self.ids = {}, {}
        for i in range(self.read("I", ranges + 12)[0]):
            first, last, glyph = self.read("III", ranges + 16 + 12 * i)
            for code in range(first, last + 1):
                self.chars.setdefault(glyph + code - first, chr(code))
                self.ids[chr(code)] = glyph + code - first

    def read(self, fields, at):
        return struct.unpack_from(">" + fields, self.file, at)

    def ink(self, glyph):
        outline = self.tables[b"glyf"] + self.read("I", self.tables[b"loca"] + 4 * glyph)[0]
        return [units / 2048 for units in self.read("4h", outline + 2)]

    @cache
    def shape(self, glyph):
        """Returns a set of contours, which is the same however the font stores them."""
        start, end = self.read("II", self.tables[b"loca"] + 4 * glyph)
        if start == end:
            return frozenset()
        at = self.tables[b"glyf"] + start
        count = self.read("h", at)[0]
        contours = self.parts(at + 10) if count < 0 else self.contours(at + 10, count)
        return frozenset(
            min(points[i:] + points[:i] for i in range(len(points)))
            for points in contours
            if len(points) > 1
        )

    def parts(self, at):
        while True:
            flags, glyph = self.read("HH", at)
            assert flags & 0xCA == 0x02, "a part is only ever moved, and not scaled"
            right, up = self.read("hh" if flags & 1 else "bb", at + 4)
            for points in self.shape(glyph):
                yield tuple((x + right, y + up, is_on) for x, y, is_on in points)
            if not flags & 0x20:
                return
            at += 8 if flags & 1 else 6

    def contours(self, at, count):
        ends = self.read(f"{count}H", at)
        at += 2 * count + 2 + self.read("H", at + 2 * count)[0]
        flags = []
        while len(flags) <= ends[-1]:
            flag, repeats = self.read("BB", at)
            flags += [flag] * (1 + repeats if flag & 8 else 1)
            at += 2 if flag & 8 else 1
        axes = []
        for is_short, is_same in (2, 16), (4, 32):
            steps = []
            for flag in flags:
                if flag & is_short:
                    steps.append(self.file[at] if flag & is_same else -self.file[at])
                    at += 1
                else:
                    steps.append(0 if flag & is_same else self.read("h", at)[0])
                    at += 0 if flag & is_same else 2
            axes.append(accumulate(steps))
        points = tuple(zip(*axes, (flag & 1 for flag in flags)))
        return [points[before + 1 : end + 1] for before, end in zip((-1, *ends), ends)]


@cache
def load_font(file):
    return Font(file)


@cache
def source_font(weight):
    """Returns a font from fonts/, to say what a PDF's glyphs should look like."""
    name = "DejaVuSansCondensed-Bold.ttf" if weight == "bold" else "DejaVuSansCondensed.ttf"
    return load_font((Path(__file__).parent.parent / "fonts" / name).read_bytes())


class Pdf:
    def __init__(self, path):
        with open(path, "rb") as file:
            self.data = file.read()
        start = int(re.search(rb"startxref\n(\d+)\n%%EOF\n$", self.data[-40:])[1])
        table = self.data[start:].decode()
        assert table.startswith("xref\n0 ")
        self.offsets = [None] + [int(at) for at in re.findall(r"(\d{10}) 00000 n \n", table)]
        assert f"/Size {len(self.offsets)} " in table
        self.catalog = self.follow(table, "Root")[0]
        kids = re.search(r"/Kids \[(.*)\]", self.follow(self.catalog, "Pages")[0])
        self.pages = [self.page(int(number)) for number in re.findall(r"(\d+) 0 R", kids[1])]

    def object(self, number):
        """Returns the object's dictionary, and its stream if it has one."""
        pattern = re.compile(rb"%d 0 obj\n(<<.*?>>)\n(stream|endobj)\n" % number, re.DOTALL)
        found = pattern.match(self.data, self.offsets[number])
        entries = found[1].decode()
        if found[2] == b"endobj":
            return entries, None
        end = found.end() + int(re.search(r"/Length (\d+)", entries)[1])
        assert self.data.startswith(b"\nendstream\nendobj\n", end)
        return entries, self.data[found.end():end]

    @staticmethod
    def reference(entries, key):
        return int(re.search(rf"/{key} \[?(\d+) 0 R", entries)[1])

    def follow(self, entries, key):
        return self.object(self.reference(entries, key))

    @staticmethod
    def size(entries, key):
        return [float(n) * MM for n in re.search(rf"/{key} \[0 0 (\S+) (\S+)\]", entries).groups()]

    @cache
    def font(self, number):
        glyphs = self.follow(self.object(number)[0], "DescendantFonts")[0]
        return load_font(self.follow(self.follow(glyphs, "FontDescriptor")[0], "FontFile2")[1])

    @cache
    def form(self, number):
        entries, commands = self.object(number)
        width, height = self.size(entries, "BBox")
        glyphs, outlines = [], []
        for line in commands.decode().splitlines():
            match line.split():
                case ["0", "G", thickness, "w"]:
                    half = float(thickness) * MM / 2
                case [*numbers, "re", "S"]:
                    x, y, wide, tall = (float(n) * MM for n in numbers)
                    y = height - y
                    outlines.append(Outline(x - half, y - tall - half, x + wide + half, y + half))
                case [name, points, "Tf", *levels, "g" | "rg"]:
                    font, em = self.font(self.reference(entries, name[1:])), float(points) * MM
                    color = tuple(round(255 * float(level)) for level in (levels * 3)[:3])
                case ["1", "0", "0", "1", x, y, "Tm", code, "Tj"]:
                    x, y, glyph = float(x) * MM, height - float(y) * MM, int(code[1:-1], 16)
                    left, bottom, right, top = (em * edge for edge in font.ink(glyph))
                    ink = x + left, y - top, x + right, y - bottom
                    pen = x, y, float(points), color
                    glyphs.append(Glyph(font.chars.get(glyph), *ink, font.shape(glyph), *pen))
                case other:
                    assert other in (["BT"], ["ET"]), line
        return width, height, glyphs, outlines, 2 * half

    def page(self, number):
        entries, _ = self.object(number)
        page = Page(*self.size(entries, "MediaBox"), [], [])
        commands = self.follow(entries, "Contents")[1].decode()
        for scale, x, y, name in re.findall(r"q (-?1) 0 0 \1 (\S+) (\S+) cm /(\w+) Do Q", commands):
            width, height, *ink = self.form(self.reference(entries, name))
            x, y = float(x) * MM, page.height - float(y) * MM
            left, right = sorted([x, x + int(scale) * width])
            top, bottom = sorted([y, y - int(scale) * height])
            page.copies.append(Copy(*ink, left, top, right, bottom, scale == "-1"))
        for numbers in re.findall(r"(\S+) (\S+) (\S+) (\S+) re S", commands):
            x, y, wide, tall = (float(n) * MM for n in numbers)
            page.cut_lines.append((x, page.height - y - tall, x + wide, page.height - y))
        return page

    def cards(self, flip):
        """Returns the face and the back of each card, once the sheets have been cut up."""
        assert len(self.pages) % 2 == 0
        cards = []
        for front, back in zip(self.pages[::2], self.pages[1::2]):
            assert len(front.copies) == len(back.copies)
            for face in front.copies:
                # Push a pin through the middle of the card, and see what it comes out of.
                x, y = middle(face)
                x, y = (front.width - x, y) if flip == "long_edge" else (x, front.height - y)
                [behind] = [copy for copy in back.copies if are_near(middle(copy), (x, y))]
                assert not face.is_upside_down and behind.is_upside_down == (flip == "short_edge")
                cards.append((face, behind))
        return cards


def middle(copy):
    return (copy.left + copy.right) / 2, (copy.top + copy.bottom) / 2


def are_near(these, those):
    return all(abs(this - that) < TOLERANCE for this, that in zip(these, those, strict=True))


def glyphs_in(area, glyphs):
    """Returns the glyphs whose ink is wholly inside the area."""
    return [
        glyph
        for glyph in glyphs
        if area["x"] - TOLERANCE <= glyph.left
        and area["y"] - TOLERANCE <= glyph.top
        and glyph.right <= area["x"] + area["width"] + TOLERANCE
        and glyph.bottom <= area["y"] + area["height"] + TOLERANCE
    ]
