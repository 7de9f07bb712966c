// Sets letters in a rectangle, and says which of them don't fit.
import ./content { Letter }
import ./font
import ./geometry { Rect }
import ./style { HalfPoints, Style }

// The `fill` of text that takes up all of its room.
pub const full = 10_000

// A letter in its place. `x` and `y` are where the pen is, on the baseline, and `em` is the size of
// the type.
pub data Mark { letter: Letter, x: Int, y: Int, em: Int, line: Size, is_cut: Bool }

// `fill` measures how much of the room the text needs. It counts the last line by its length, so
// that it can also rank texts that have the same number of lines.
pub data Setting { size: HalfPoints, marks: List<Mark>, fill: Int }

// Where a letter's cell starts and ends along its line.
data Span { line: Size, start: Int, end: Int }

// What comes before the first letter.
const no_span = Span { line: 0, start: 0, end: 0 }

// Symbols have no bold form, and with one space for both weights, a row of them doesn't move.
const space_glyph = font.Weight.regular.glyph(' ') else panic("the font has a space")

// Where the wrapping would put a letter, and whether it found room for it.
data Spot { x: Int, y: Int, line: Size, has_room: Bool }

// The wrapping only proposes places. Whether a letter prints is decided here, from its ink, so no
// slip in the wrapping can lose a letter unnoticed.
pub fn set(letters: [Letter], size: HalfPoints, style: Style, room: Rect) -> Setting {
  claim result.marks.size == letters.size
  claim result.size == size and every mark in result.marks { mark.em == size * 25_400 / 144 }
  claim every at, mark in result.marks { mark.letter == letters[at] }
  claim every mark in result.marks { mark.is_cut or room.contains(mark.ink()) }
  claim wrap(letters, em_size(size), room.width()) returns _
  claim every at, span in wrap(letters, em_size(size), room.width()) {
    if span.is_beyond(room, em_size(size)) { result.marks[at].is_cut }
  }

  em = em_size(size)
  (spots, fill) = arrange(letters, em, style, room)
  var marks = List<Mark>()
  marks.reserve(letters.size)
  for at, letter in letters {
    spot = spots[at]
    mark = Mark { letter, x: spot.x, y: spot.y, em, line: spot.line, is_cut: false }
    marks.push(Mark { ..mark, is_cut: not (spot.has_room and room.contains(mark.ink())) })
  }

  Setting { size, marks, fill }
}

// A quick way to rule out a size, which stops at the first letter that has no room. If it returns
// false, `set` may still cut a letter.
pub fn overflows(letters: [Letter], size: HalfPoints, room: Rect) -> Bool {
  claim every style: Style {
    if result and set(letters, size, style, room) returns setting {
      any mark in setting.marks { mark.is_cut }
    }
  }

  em = em_size(size)
  var span = no_span
  for at in 0..letters.size {
    invariant if wrap(letters, em, room.width()) returns spans {
      span == if at == 0 { no_span } else { spans[at - 1] }
    }

    span = span.next(letters[at..], em, room.width())
    if span.is_beyond(room, em) { return true }
  }

  false
}

fn Span.is_beyond(self, room: Rect, em: Int) -> Bool {
  @end > room.width() or (@line + 1) * line_height(em) > room.height()
}

// Says that the glyph's box in the font is inside the rectangle, once it's scaled with no rounding.
spec fn holds_ink(rect: Rect, mark: Mark) -> Bool {
  glyph = mark.letter.glyph
  2048 * (rect.left - mark.x) <= glyph.left * mark.em
    and glyph.right * mark.em <= 2048 * (rect.right - mark.x)
    and 2048 * (mark.y - rect.bottom) <= glyph.bottom * mark.em
    and glyph.top * mark.em <= 2048 * (mark.y - rect.top)
}

// Returns a rectangle that holds all of the letter's ink.
pub fn Mark.ink(self) -> Rect {
  claim holds_ink(result, self)

  glyph = @letter.glyph
  Rect {
    left: @x - scale(-Int(glyph.left), @em),
    top: @y - scale(glyph.top, @em),
    right: @x + scale(glyph.right, @em),
    bottom: @y + scale(-Int(glyph.bottom), @em),
  }
}

fn em_size(size: HalfPoints) -> Int { size * 25_400 / 144 }

// Converts font units to micrometers, rounding up.
fn scale(units: Int, em: Int) -> Int { (units * em).ceil_div(font.units_per_em) }

fn line_height(em: Int) -> Int { scale(font.ascent + font.descent, em) }

// A letter's cell is widened to hold ink that overhangs it, such as the tail of a j.
fn overhang(letter: Letter, em: Int) -> Int { scale(max(-Int(letter.glyph.left), 0), em) }

fn cell_width(letter: Letter, em: Int) -> Int {
  overhang(letter, em) + scale(max(Int(letter.glyph.advance), Int(letter.glyph.right)), em)
}

// Returns a spot for each letter, and the fill.
fn arrange(letters: [Letter], em: Int, style: Style, room: Rect) -> (List<Spot>, Int) {
  require em > 0
  claim result.0.size == letters.size and wrap(letters, em, room.width()) returns _
  claim every at, span in wrap(letters, em, room.width()) {
    if span.is_beyond(room, em) { not result.0[at].has_room }
  }

  spans = wrap(letters, em, room.width())
  last = spans.last() else return ([], 0)
  var line_widths = List.filled(last.line + 1, 0)
  for span in spans { line_widths[span.line] = span.end }

  // A few letters, such as those with two accents, reach beyond the usual height of a line.
  var above = font.ascent, below = font.descent
  for letter in letters {
    invariant above >= font.ascent and below >= font.descent

    above = max(above, Int(letter.glyph.top))
    below = max(below, -Int(letter.glyph.bottom))
  }

  first_height = scale(above, em) + scale(below, em)
  line_limit = max((room.height() - first_height).floor_div(line_height(em)) + 1, 0)
  prove 0 < line_height(em) <= first_height
  prove line_limit == 0 or line_limit * line_height(em) <= room.height()
  spare_height = max(room.height() - first_height - last.line * line_height(em), 0)
  first_baseline = room.top + scale(above, em) + match style.anchor {
    :top => 0
    :middle => spare_height / 2
    :bottom => spare_height
  }

  var spots = List<Spot>()
  spots.reserve(spans.size)
  for at, span in spans {
    invariant spots.size == at
    invariant every k in 0..at { not (spans[k].is_beyond(room, em) and spots[k].has_room) }

    spare_width = max(room.width() - line_widths[span.line], 0)
    indent = match style.align {
      :left => 0
      :center => spare_width / 2
      :right => spare_width
    }

    spots.push(Spot {
      x: room.left + indent + span.start + overhang(letters[at], em),
      y: first_baseline + span.line * line_height(em),
      line: span.line,
      has_room: span.line < line_limit and span.end <= room.width(),
    })
  }

  lines_needed = last.line * room.width() + last.end
  fill = if line_limit == 0 {
    // Not even one line fits, which is worse the more text there is.
    share(first_height, room.height()) + share(lines_needed, room.width())
  } else {
    share(lines_needed, line_limit * room.width())
  }

  widest = line_widths.max() else panic("there's a line")
  (spots, if widest > room.width() { max(fill, share(widest, room.width())) } else { fill })
}

fn share(needed: Int, available: Int) -> Int { (needed * full).ceil_div(available) }

fn wrap(letters: [Letter], em: Int, width: Int) -> List<Span> {
  claim result.size == letters.size
  claim every at, span in result {
    span == (if at == 0 { no_span } else { result[at - 1] }).next(letters[at..], em, width)
  }

  var spans = List<Span>(), span = no_span
  spans.reserve(letters.size)
  for at in 0..letters.size {
    invariant spans.size == at and span == if at == 0 { no_span } else { spans[at - 1] }
    invariant every k in 0..at {
      spans[k] == (if k == 0 { no_span } else { spans[k - 1] }).next(letters[k..], em, width)
    }

    span = span.next(letters[at..], em, width)
    spans.push(span)
  }

  spans
}

// Returns the span of the first of these letters, which comes after this span. Lines break between
// words. A word that's wider than a line runs over its end, since a cost of 10 that was split in
// two would seem to fit.
fn Span.next(self, letters: [Letter], em: Int, width: Int) -> Span {
  space = scale(space_glyph.advance, em)
  (line, start) = match letters[0].gap {
    :joined => (@line, @end)
    :no_break_space => (@line, @end + space)
    :space if @end + space + word_width(letters, em, space) <= width => (@line, @end + space)
    :space => (@line + 1, 0)
    :line_breaks(count) => (@line + count, 0)
  }

  Span { line, start, end: start + cell_width(letters[0], em) }
}

// Returns the width of the word that these letters start with.
fn word_width(letters: [Letter], em: Int, space: Int) -> Int {
  var width = cell_width(letters[0], em)
  for letter in letters[1..] {
    if letter.gap is :space | :line_breaks(_) { break }
    width += cell_width(letter, em) + if letter.gap is :no_break_space { space } else { 0 }
  }

  width
}

pub fn Setting.cut_letters(self) -> List<Letter> {
  @marks.filter(mark => mark.is_cut).map(mark => mark.letter)
}
