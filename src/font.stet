// The two TrueType fonts that cards are set in. They're built into the program and embedded in each
// PDF, so the letters that are measured here are the very ones that print.
//
// Only these files are ever read, so a table that's missing or cut short is a bug, and panics.
part font_shapes

pub type Weight = regular | bold

// Lengths in this module are in font units.
pub const units_per_em = 2048
pub const ascent = 1901
pub const descent = 483

// `left`, `right`, `bottom` and `top` bound the ink, from the pen's position, with up positive.
pub data Glyph {
  weight: Weight,
  id: u16,
  advance: u16,
  left: i16,
  bottom: i16,
  right: i16,
  top: i16,
}

// Where the tables start in a font's file.
type Tables { characters: Int, metrics: Int, metric_count: Int, locations: Int, outlines: Int }

const regular_file: [u8] = embed "../fonts/DejaVuSansCondensed.ttf"
const bold_file: [u8] = embed "../fonts/DejaVuSansCondensed-Bold.ttf"
const regular_tables = find_tables(regular_file)
const bold_tables = find_tables(bold_file)

pub fn Weight.file(self) -> [u8] {
  if self is :bold { bold_file } else { regular_file }
}

fn Weight.tables(self) -> Tables {
  if self is :bold { bold_tables } else { regular_tables }
}

pub table postscript_name(weight: Weight) -> Str {
  :regular => "DejaVuSansCondensed"
  :bold    => "DejaVuSansCondensed-Bold"
}

// Returns none if the font has no glyph for the character.
pub fn Weight.glyph(self, char: Char) -> Glyph? {
  if Int(char) < 128 { ascii_glyphs[Int(self)][Int(char)] } else { @read_glyph(char) }
}

// By weight and character. The whole deck is laid out at each resize, and most of it is ASCII.
const ascii_glyphs: List<List<Glyph?>> =
  Weight.all.map(weight => List.filled_by(128, code => weight.read_glyph(Char(u8(code)))))

fn Weight.read_glyph(self, char: Char) -> Glyph? {
  file = @file()
  id = try find_glyph_id(file, @tables().characters, Int(char))
  advance = @advance(id)
  outline = @outline(id)
    else return Glyph { weight: self, id, advance, left: 0, bottom: 0, right: 0, top: 0 }

  (original_weight, original_id) = originals[Int(self)][Int(id)]
  Glyph {
    weight: original_weight,
    id: original_id,
    advance,
    left: i16_at(file, outline + 2),
    bottom: i16_at(file, outline + 4),
    right: i16_at(file, outline + 6),
    top: i16_at(file, outline + 8),
  }
}

// The font's last glyphs share one advance.
pub fn Weight.advance(self, id: u16) -> u16 {
  tables = @tables()
  u16_at(@file(), tables.metrics + 4 * min(Int(id), tables.metric_count - 1))
}

// Returns the left, bottom, right and top of a box that holds any of the font's glyphs.
pub fn Weight.bounds(self) -> List<Int> {
  [36, 38, 40, 42].map(field => Int(i16_at(@file(), find_table(@file(), "head") + field)))
}

pub fn Glyph.has_ink(self) -> Bool { @left < @right }

// Returns where a glyph's outline is in the file, or none if it's blank.
fn Weight.outline(self, id: u16) -> Int? {
  tables = @tables()
  start = u32_at(@file(), tables.locations + 4 * Int(id))
  if start == u32_at(@file(), tables.locations + 4 * Int(id) + 4) {
    none
  } else {
    tables.outlines + start
  }
}

// Searches a cmap subtable of format 12, which is a sorted list of ranges of characters.
fn find_glyph_id(file: [u8], subtable: Int, code: Int) -> u16? {
  var low = 0, high = u32_at(file, subtable + 12)
  while low < high {
    middle = (low + high) / 2
    range = subtable + 16 + 12 * middle
    if code < u32_at(file, range) {
      high = middle
    } else if code > u32_at(file, range + 4) {
      low = middle + 1
    } else {
      return u16(u32_at(file, range + 8) + code - u32_at(file, range))
    }
  }

  none
}

fn find_tables(file: [u8]) -> Tables {
  Tables {
    characters: find_character_ranges(file, find_table(file, "cmap")),
    metrics: find_table(file, "hmtx"),
    metric_count: u16_at(file, find_table(file, "hhea") + 34),
    locations: find_table(file, "loca"),
    outlines: find_table(file, "glyf"),
  }
}

fn find_table(file: [u8], tag: Str) -> Int {
  for index in 0..Int(u16_at(file, 4)) {
    entry = 12 + 16 * index
    if file[entry..].starts_with(tag) { return u32_at(file, entry + 8) }
  }

  panic("the font has no {tag} table")
}

fn find_character_ranges(file: [u8], cmap: Int) -> Int {
  for index in 0..Int(u16_at(file, cmap + 2)) {
    subtable = cmap + u32_at(file, cmap + 8 + 8 * index)
    if u16_at(file, subtable) == 12 { return subtable }
  }

  panic("the font has no cmap of format 12")
}

fn u16_at(file: [u8], at: Int) -> u16 { file.be16(at) else panic("the font is cut short") }
fn i16_at(file: [u8], at: Int) -> i16 { i16.wrap(u16_at(file, at)) }
fn u32_at(file: [u8], at: Int) -> Int { Int(file.be32(at) else panic("the font is cut short")) }
