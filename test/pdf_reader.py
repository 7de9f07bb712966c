"""Reads back the PDFs that the program writes, down to the ink of each glyph in its embedded font.

Lengths are in millimeters from the top left corner.
"""
import re
import struct
from collections import namedtuple
from functools import cache

MM = 25.4 / 72

Glyph = namedtuple("Glyph", "char left top right bottom")
Copy = namedtuple("Copy", "glyphs left top right bottom is_upside_down")
Page = namedtuple("Page", "width height copies")


class Font:
    def __init__(self, file):
        self.file = file
        entries = [self.read("4sIII", 12 + 16 * i) for i in range(self.read("H", 4)[0])]
        self.tables = {tag: start for tag, _, start, _ in entries}
        cmap = self.tables[b"cmap"]
        count = self.read("H", cmap + 2)[0]
        subtables = [cmap + self.read("I", cmap + 8 + 8 * i)[0] for i in range(count)]
        ranges = next(at for at in subtables if self.read("H", at)[0] == 12)
        self.chars = {}
        for i in range(self.read("I", ranges + 12)[0]):
            first, last, glyph = self.read("III", ranges + 16 + 12 * i)
            for code in range(first, last + 1):
                self.chars.setdefault(glyph + code - first, chr(code))

    def read(self, fields, at):
        return struct.unpack_from(">" + fields, self.file, at)

    def ink(self, glyph):
        outline = self.tables[b"glyf"] + self.read("I", self.tables[b"loca"] + 4 * glyph)[0]
        return [units / 2048 for units in self.read("4h", outline + 2)]


class Pdf:
    def __init__(self, path):
        with open(path, "rb") as file:
            self.data = file.read()
        start = int(re.search(rb"startxref\n(\d+)\n%%EOF\n$", self.data[-40:])[1])
        table = self.data[start:].decode()
        assert table.startswith("xref\n0 ")
        self.offsets = [None] + [int(at) for at in re.findall(r"(\d{10}) 00000 n \n", table)]
        assert f"/Size {len(self.offsets)} " in table
        kids = re.search(r"/Kids \[(.*)\]", self.follow(self.follow(table, "Root")[0], "Pages")[0])
        self.pages = [self.page(int(number)) for number in re.findall(r"(\d+) 0 R", kids[1])]

    def object(self, number):
        """Returns the object's dictionary, and its stream if it has one."""
        pattern = re.compile(rb"%d 0 obj\n(<<.*?>>)\n(stream|endobj)\n" % number, re.DOTALL)
        found = pattern.match(self.data, self.offsets[number])
        entries = found[1].decode()
        if found[2] == b"endobj":
            return entries, None
        end = found.end() + int(re.search(r"/Length (\d+)", entries)[1])
        assert self.data.startswith(b"\nendstream\nendobj\n", end)
        return entries, self.data[found.end():end]

    @staticmethod
    def reference(entries, key):
        return int(re.search(rf"/{key} \[?(\d+) 0 R", entries)[1])

    def follow(self, entries, key):
        return self.object(self.reference(entries, key))

    @staticmethod
    def size(entries, key):
        return [float(n) * MM for n in re.search(rf"/{key} \[0 0 (\S+) (\S+)\]", entries).groups()]

    @cache
    def font(self, number):
        glyphs = self.follow(self.object(number)[0], "DescendantFonts")[0]
        return Font(self.follow(self.follow(glyphs, "FontDescriptor")[0], "FontFile2")[1])

    @cache
    def form(self, number):
        entries, commands = self.object(number)
        width, height = self.size(entries, "BBox")
        glyphs = []
        for words in map(str.split, commands.decode().splitlines()):
            if "Tf" in words:
                font, em = self.font(self.reference(entries, words[0][1:])), float(words[1]) * MM
            elif "Tj" in words:
                x, y = float(words[4]) * MM, height - float(words[5]) * MM
                glyph = int(words[7][1:-1], 16)
                left, bottom, right, top = (em * edge for edge in font.ink(glyph))
                glyphs.append(Glyph(font.chars[glyph], x + left, y - top, x + right, y - bottom))
        return width, height, glyphs

    def page(self, number):
        entries, _ = self.object(number)
        page = Page(*self.size(entries, "MediaBox"), [])
        commands = self.follow(entries, "Contents")[1].decode()
        for scale, x, y, name in re.findall(r"q (-?1) 0 0 \1 (\S+) (\S+) cm /(\w+) Do Q", commands):
            width, height, glyphs = self.form(self.reference(entries, name))
            x, y = float(x) * MM, page.height - float(y) * MM
            left, right = sorted([x, x + int(scale) * width])
            top, bottom = sorted([y, y - int(scale) * height])
            page.copies.append(Copy(glyphs, left, top, right, bottom, scale == "-1"))
        return page
