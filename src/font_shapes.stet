// Finds the glyphs that have the same outline, such as the Latin and the Cyrillic A, or the star of
// either weight. They all print as one of them, so that swapping them doesn't change a card.
//
// This runs only when the program is built.
part of font

data Point { x: Int, y: Int, is_on_curve: Bool }

Point is Ordered

// An outline's contours, in an order that doesn't depend on how the font stores them.
type Shape = List<List<Point>>

// For each weight, and each id in it, the weight and the id of the glyph that prints in its place.
const originals: List<List<(Weight, u16)>> = find_originals()

// Looks are saved, so a different choice among twins would make their cards count as changed. These
// characters are common in looks that were saved with their own ids, so they keep them.
const preferred = "‘’\u{413}"

// Otherwise it's the first glyph that has the outline and isn't an alias.
fn find_originals() -> List<List<(Weight, u16)>> {
  shapes =
    Weight.all.map(weight => List.filled_by(weight.glyph_count(), id => weight.shape(u16(id))))
  var first_with = Map<Shape, (Weight, u16)>()
  for weight in Weight.all {
    for char in preferred.chars {
      id = find_glyph_id(weight.file(), weight.tables().characters, Int(char))
        else panic("the fonts have these")
      if not weight.is_alias(id) { first_with[shapes[Int(weight)][Int(id)]] = (weight, id) }
    }

    for id, shape in shapes[Int(weight)] {
      if not weight.is_alias(u16(id)) { _ = first_with.get_or_insert(shape, (weight, u16(id))) }
    }
  }

  shapes.map(
    by_id => by_id.map(shape => first_with.get(shape) else panic("an alias has an original"))
  )
}

fn Weight.glyph_count(self) -> Size { Int(u16_at(@file(), find_table(@file(), "maxp") + 4)) }

// Some outlines only point to another.
fn Weight.is_alias(self, id: u16) -> Bool {
  file = @file()
  outline = @outline(id) else return false

  // These flags say that the part has a wide offset or a scale, or that more parts follow.
  i16_at(file, outline) < 0
    and (u16_at(file, outline + 10) & 0b1110_1001) == 0
    and u16_at(file, outline + 14) == 0
}

fn Weight.shape(self, id: u16) -> Shape {
  outline = @outline(id) else return []
  count = Int(i16_at(@file(), outline))
  contours = if count < 0 {
    @parts(outline + 10)
  } else {
    read_contours(@file(), outline + 10, count)
  }

  // A lone point only marks where an accent goes.
  contours.filter(points => points.size > 1).map(points => from_least(points)).sorted()
}

fn from_least(points: [Point]) -> List<Point> {
  first = points.find_min_by(point => point) else panic("a contour has points")
  points[first..] + points[..first]
}

// Reads the contours of a glyph that's made of other glyphs.
fn Weight.parts(self, start: Int) -> List<List<Point>> {
  file = @file()
  var contours = List<List<Point>>(), at = start
  loop {
    flags = u16_at(file, at)
    if (flags & 0b1100_1010) != 0b10 { panic("these fonts only move a part, and never scale it") }
    is_wide = (flags & 1) != 0
    (right, up) = if is_wide {
      (Int(i16_at(file, at + 4)), Int(i16_at(file, at + 6)))
    } else {
      (Int(i8.wrap(file[at + 4])), Int(i8.wrap(file[at + 5])))
    }

    for points in @shape(u16_at(file, at + 2)) {
      contours.push(points.map(point => Point { ..point, x: point.x + right, y: point.y + up }))
    }

    is_last = (flags & 0x20) == 0
    if is_last { return contours }
    at += if is_wide { 8 } else { 6 }
  }
}

// The font has where each contour ends, then hints, then each point's flags, each x and each y.
fn read_contours(file: [u8], start: Int, count: Int) -> List<List<Point>> {
  ends = List.filled_by(count, contour => Int(u16_at(file, start + 2 * contour)) + 1)
  var at = start + 2 * count + 2 + Int(u16_at(file, start + 2 * count)), flags = List<u8>()
  while flags.size < (ends.last() else 0) {
    is_repeated = (file[at] & 8) != 0
    flags.grow_by(if is_repeated { 1 + Int(file[at + 1]) } else { 1 }, file[at])
    at += if is_repeated { 2 } else { 1 }
  }

  xs = read_axis(file, edit at, flags, short_bit: 2, same_bit: 16)
  ys = read_axis(file, edit at, flags, short_bit: 4, same_bit: 32)
  points =
    List.filled_by(flags.size, n => Point { x: xs[n], y: ys[n], is_on_curve: (flags[n] & 1) != 0 })
  List.filled_by(count, n => copy points[if n == 0 { 0 } else { ends[n - 1] }..ends[n]])
}

// Each coordinate is a step from the last. For a step of one byte, `same_bit` gives its sign.
fn read_axis(file: [u8], edit at: Int, flags: [u8], short_bit: u8, same_bit: u8) -> List<Int> {
  var values = List<Int>(), value = 0
  for flag in flags {
    if (flag & short_bit) != 0 {
      value += if (flag & same_bit) != 0 { Int(file[at]) } else { -Int(file[at]) }
      at += 1
    } else if (flag & same_bit) == 0 {
      value += Int(i16_at(file, at))
      at += 2
    }

    values.push(value)
  }

  values
}
