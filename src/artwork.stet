// The ink on a card, and nothing about how it came to be there. The PDF is drawn from this alone,
// so two cards with the same artwork print alike.
part proofs/artwork

import codec
import sha256 { Sha256 }
import ./content { Color }
import ./font { Weight }
import ./geometry { Rect }
import ./layout { Layout, Part }
import ./paper { Sides }
import ./template { CardSize }
import ./typeset { Mark }

// One glyph, with the pen's position and the size of the type.
pub data Stamp { x: Int, y: Int, em: Int, weight: Weight, glyph_id: u16, color: Color }

pub type Side { pub readonly stamps: List<Stamp>, pub readonly outlines: List<Rect> }
  // Both lists are sorted and have no repeats, so the order of the frames doesn't show in them.
  claim @stamps.strictly_sorted((a, b) => a.rank() < b.rank())
  claim @outlines.strictly_sorted((a, b) => outline_rank(a) < outline_rank(b))

// A back that isn't printed has no ink, so its encoding is just two counts of 0.
const blank_side = Side { stamps: [], outlines: [] }
const blank_side_bytes: [u8; 8] = [0; 8]

pub data Artwork { size: CardSize, face: Side, back: Side }

// A digest of a card's artwork.
pub type Look = Text

// A card's two looks, which are the same whichever sides are chosen.
pub data Looks { with_back: Look, without_back: Look }

pub fn Looks.for_sides(self, sides: Sides) -> Look {
  if sides.has_backs() { @with_back } else { @without_back }
}

spec fn is_stamped_by(stamp: Stamp, parts: [Part]) -> Bool {
  any part in parts {
    any mark in part.setting.marks { not mark.is_cut and Stamp.of(mark) == stamp }
  }
}

spec fn is_outlined_by(rect: Rect, parts: [Part]) -> Bool {
  any part in parts {
    part.is_shown and part.frame.is_outlined and part.frame.area.rect() == rect
  }
}

// Says that the side has each letter that wasn't cut and each outline that's shown, and no more.
pub spec fn Side.is_ink_of(self, parts: [Part]) -> Bool {
  (every part in parts {
    every mark in part.setting.marks { mark.is_cut or @stamps.has(Stamp.of(mark)) }
  })
    and (every part in parts {
      not (part.is_shown and part.frame.is_outlined) or @outlines.has(part.frame.area.rect())
    })
    and (every stamp in @stamps { is_stamped_by(stamp, parts) })
    and every rect in @outlines { is_outlined_by(rect, parts) }
}

pub spec fn Artwork.is_ink_of(self, card: Layout) -> Bool {
  @size == card.size and @face.is_ink_of(card.face) and @back.is_ink_of(card.back_parts())
}

spec fn leave_same_ink(these: [Part], those: [Part]) -> Bool {
  (every stamp: Stamp { is_stamped_by(stamp, these) == is_stamped_by(stamp, those) })
    and every rect: Rect { is_outlined_by(rect, these) == is_outlined_by(rect, those) }
}

// Cards of one size that have the same glyphs and outlines in the same places have the same
// artwork, and so the same look, whichever frames and cells those came from and whatever was hidden
// or cut off.
pub proof fn same_ink_gives_same_artwork(ours: Artwork, a: Layout, theirs: Artwork, b: Layout) {
  require a.size == b.size
  require leave_same_ink(a.face, b.face) and leave_same_ink(a.back_parts(), b.back_parts())
  require ours.is_ink_of(a) and theirs.is_ink_of(b)
  claim identical(ours, theirs)

  same_ink_gives_same_side(ours.face, a.face, theirs.face, b.face)
  same_ink_gives_same_side(ours.back, a.back_parts(), theirs.back, b.back_parts())
}

proof fn same_ink_gives_same_side(ours: Side, these: [Part], theirs: Side, those: [Part]) {
  require ours.is_ink_of(these) and theirs.is_ink_of(those) and leave_same_ink(these, those)
  claim identical(ours, theirs)

  // A set has only one sorted order.
  same_members_sorted(ours.stamps, theirs.stamps, (a, b) => a.rank() < b.rank())
  same_members_sorted(ours.outlines, theirs.outlines, (a, b) => outline_rank(a) < outline_rank(b))
}

pub fn Artwork.of(card: Layout) -> Artwork {
  claim result.is_ink_of(card)

  back = if card.back is some(part) { Side.of([part]) } else { blank_side }
  Artwork { size: card.size, face: Side.of(card.face), back }
}

pub fn Artwork.with_back(take self, back: Part) -> Artwork {
  Artwork { ..self, back: Side.of([back]) }
}

// Says what a look is. `looks` works it out, with the back and without.
pub spec fn Artwork.look(self) -> Look {
  claim codec.hex_decoded(result) is some(digest)
    and digest == sha256.sha256_of(artwork_bytes(self))

  codec.hex(sha256.sha256_of(artwork_bytes(self)))
}

// Looks are saved, so a change to their encoding would make every printed card count as changed.
pub fn Artwork.looks(self) -> Looks {
  claim result.with_back == @look()
  claim result.without_back == Artwork { ..self, back: blank_side }.look()
  claim @is_encodable()

  var bytes = List<u8>()
  bytes.reserve(max(8 + @face.encoded_size(), @back.encoded_size()))
  put_number(edit bytes, @size.width)
  put_number(edit bytes, @size.height)
  @face.encode(edit bytes)

  // Both looks start with those bytes, so they're hashed only once.
  var hash = Sha256.new()
  hash.add(bytes)
  spec start = bytes
  proof hash.add_appends_input(Sha256.new(), [], start)

  bytes.clear()
  @back.encode(edit bytes)
  proof hash.digest_after_matches_spec(start, bytes)
  prove side_bytes(blank_side) == blank_side_bytes[..]

  // The other look ends with a blank side in place of the back.
  proof hash.digest_after_matches_spec(start, blank_side_bytes)
  Looks {
    with_back: codec.hex(hash.digest_with(bytes)),
    without_back: codec.hex(hash.digest_with(blank_side_bytes)),
  }
}

// Different artworks give different bytes, so only a collision of SHA-256 could give them one look.
pub proof fn no_difference_is_lost(a: Artwork, b: Artwork) {
  require a.is_encodable() and b.is_encodable() and artwork_bytes(a) == artwork_bytes(b)
  claim a == b

  one_side(a.face, side_bytes(a.back), b.face, side_bytes(b.back))
  one_side(a.back, [], b.back, [])
}

fn Side.encoded_size(self) -> Int { 8 + 16 * @outlines.size + 18 * @stamps.size }

fn Side.encode(self, edit bytes: List<u8>) {
  claim bytes == old bytes + side_bytes(self) and side_fits(self)

  put_number(edit bytes, @outlines.size)
  put_number(edit bytes, @stamps.size)
  spec with_counts = bytes
  for at, outline in @outlines {
    invariant bytes == with_counts + @outlines[..at].flat_map(rect => rect_bytes(rect))
    invariant every done in 0..at { rect_fits(@outlines[done]) }

    put_rect(edit bytes, outline)
  }

  spec with_outlines = bytes
  for at, next in @stamps {
    invariant bytes == with_outlines + @stamps[..at].flat_map(stamp => stamp_bytes(stamp))
    invariant every done in 0..at { stamp_fits(@stamps[done]) }

    put_stamp(edit bytes, next)
  }
}

fn put_rect(edit bytes: List<u8>, rect: Rect) {
  claim bytes == old bytes + rect_bytes(rect) and rect_fits(rect)

  put_number(edit bytes, rect.left)
  put_number(edit bytes, rect.top)
  put_number(edit bytes, rect.right)
  put_number(edit bytes, rect.bottom)
}

fn put_stamp(edit bytes: List<u8>, stamp: Stamp) {
  claim bytes == old bytes + stamp_bytes(stamp) and stamp_fits(stamp)

  put_number(edit bytes, stamp.x)
  put_number(edit bytes, stamp.y)
  put_number(edit bytes, stamp.em)
  bytes.put_be16(stamp.glyph_id)
  (red, green, blue) = stamp.color.rgb
  bytes.extend([u8(Int(stamp.weight)), red, green, blue])
}

// A pen may be just off the card, so a number may be negative.
fn put_number(edit bytes: List<u8>, number: Int) {
  claim bytes == old bytes + number_bytes(number) and is_i32(number)

  bytes.put_be32(u32.wrap(i32(number)))
}

fn Side.of(parts: [Part]) -> Side {
  claim result.is_ink_of(parts)

  var stamps = parts.flat_map(part => stamps_of(part))
  stamps.sort_by(stamp => stamp.rank())
  stamps.dedup()

  var outlines = parts.filter_map(part => if part.is_shown and part.frame.is_outlined {
    part.frame.area.rect()
  } else {
    none
  })

  outlines.sort_by(rect => outline_rank(rect))
  outlines.dedup()
  Side { stamps, outlines }
}

fn Stamp.rank(self) -> (Int, Int, Int, Int, u16, Int) {
  (@y, @x, @em, Int(@weight), @glyph_id, Int(@color))
}

fn outline_rank(rect: Rect) -> (Int, Int, Int, Int) {
  (rect.top, rect.left, rect.bottom, rect.right)
}

fn stamps_of(part: Part) -> List<Stamp> {
  claim every mark in part.setting.marks { mark.is_cut or result.has(Stamp.of(mark)) }
  claim every stamp in result {
    any mark in part.setting.marks { not mark.is_cut and Stamp.of(mark) == stamp }
  }

  part.setting.marks.filter_map(mark => if mark.is_cut { none } else { Stamp.of(mark) })
}

pub fn Stamp.of(mark: Mark) -> Stamp {
  claim (result.x, result.y, result.em, result.color)
    == (mark.x, mark.y, mark.em, mark.letter.color)
  claim (result.weight, result.glyph_id) == (mark.letter.glyph.weight, mark.letter.glyph.id)

  glyph = mark.letter.glyph
  Stamp {
    x: mark.x,
    y: mark.y,
    em: mark.em,
    weight: glyph.weight,
    glyph_id: glyph.id,
    color: mark.letter.color,
  }
}
