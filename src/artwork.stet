// The ink on a card, and nothing about how it came to be there. The PDF is drawn from this alone,
// so two cards with the same artwork print alike.
import codec
import sha256
import ./content { Color }
import ./font { Weight }
import ./geometry { Rect }
import ./layout { Layout, Part }
import ./template { CardSize }
import ./typeset { Mark }

// One glyph, with the pen's position and the size of the type.
pub data Stamp { x: Int, y: Int, em: Int, weight: Weight, glyph_id: u16, color: Color }

// Both lists are sorted and have no repeats, so the order of the frames doesn't show in them.
pub data Side { stamps: List<Stamp>, outlines: List<Rect> }

pub data Artwork { size: CardSize, face: Side, back: Side }

// A digest of a card's artwork.
pub type Look = Text

pub fn Artwork.of(card: Layout) -> Artwork {
  Artwork { size: card.size, face: Side.of(card.face), back: Side.of([card.back]) }
}

// Looks are saved, so a change to this encoding would make every printed card count as changed.
pub fn Artwork.look(self) -> Look {
  var bytes = List<u8>()
  put_numbers(edit bytes, [@size.width, @size.height])
  @face.encode(edit bytes)
  @back.encode(edit bytes)
  codec.hex(sha256.sha256(bytes))
}

fn Side.encode(self, edit bytes: List<u8>) {
  put_numbers(edit bytes, [@outlines.size, @stamps.size])
  for rect in @outlines {
    put_numbers(edit bytes, [rect.left, rect.top, rect.right, rect.bottom])
  }

  for stamp in @stamps {
    put_numbers(edit bytes, [stamp.x, stamp.y, stamp.em])
    bytes.put_be16(stamp.glyph_id)
    (red, green, blue) = stamp.color.rgb
    bytes.extend([u8(Int(stamp.weight)), red, green, blue])
  }
}

// A pen may be just off the card, so a number may be negative.
fn put_numbers(edit bytes: List<u8>, numbers: [Int]) {
  for number in numbers { bytes.put_be32(u32.wrap(i32(number))) }
}

fn Side.of(parts: [Part]) -> Side {
  // Every letter that wasn't cut is printed.
  claim every part in parts {
    every mark in part.setting.marks { mark.is_cut or result.stamps.has(Stamp.of(mark)) }
  }

  var stamps = parts.flat_map(part => stamps_of(part))
  stamps.sort_by(
    stamp => (stamp.y, stamp.x, stamp.em, Int(stamp.weight), stamp.glyph_id, Int(stamp.color))
  )
  stamps.dedup()

  var outlines = parts.filter_map(part => if part.is_shown and part.frame.is_outlined {
    part.frame.area.rect()
  } else {
    none
  })

  outlines.sort_by(rect => (rect.top, rect.left, rect.bottom, rect.right))
  outlines.dedup()
  Side { stamps, outlines }
}

fn stamps_of(part: Part) -> List<Stamp> {
  claim every mark in part.setting.marks { mark.is_cut or result.has(Stamp.of(mark)) }

  part.setting.marks.filter_map(mark => if mark.is_cut { none } else { Stamp.of(mark) })
}

fn Stamp.of(mark: Mark) -> Stamp {
  glyph = mark.letter.glyph
  Stamp {
    x: mark.x,
    y: mark.y,
    em: mark.em,
    weight: glyph.weight,
    glyph_id: glyph.id,
    color: mark.letter.color,
  }
}
