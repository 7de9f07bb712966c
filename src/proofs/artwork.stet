// Shows that the bytes that go into a look leave out nothing of the artwork.
part of artwork

spec fn is_i32(number: Int) -> Bool { -(1 << 31) <= number < 1 << 31 }

spec fn number_bytes(number: Int) -> [u8] {
  claim result.size == 4

  big_endian_bytes(number.floor_mod(1 << 32), 4)
}

spec fn rect_bytes(rect: Rect) -> [u8] {
  claim result.size == 16

  number_bytes(rect.left)
    + number_bytes(rect.top)
    + number_bytes(rect.right)
    + number_bytes(rect.bottom)
}

spec fn stamp_bytes(stamp: Stamp) -> [u8] {
  claim result.size == 18

  (red, green, blue) = stamp.color.rgb
  number_bytes(stamp.x)
    + number_bytes(stamp.y)
    + number_bytes(stamp.em)
    + big_endian_bytes(Int(stamp.glyph_id), 2)
    + [u8(Int(stamp.weight)), red, green, blue]
}

spec fn side_bytes(side: Side) -> [u8] {
  number_bytes(side.outlines.size)
    + number_bytes(side.stamps.size)
    + side.outlines.flat_map(rect => rect_bytes(rect))
    + side.stamps.flat_map(stamp => stamp_bytes(stamp))
}

spec fn artwork_bytes(artwork: Artwork) -> [u8] {
  number_bytes(artwork.size.width)
    + number_bytes(artwork.size.height)
    + side_bytes(artwork.face)
    + side_bytes(artwork.back)
}

// The encoding panics on a number that needs more than 32 bits, so it never wraps one.
spec fn rect_fits(rect: Rect) -> Bool {
  is_i32(rect.left) and is_i32(rect.top) and is_i32(rect.right) and is_i32(rect.bottom)
}

spec fn stamp_fits(stamp: Stamp) -> Bool {
  is_i32(stamp.x) and is_i32(stamp.y) and is_i32(stamp.em)
}

spec fn side_fits(side: Side) -> Bool {
  is_i32(side.outlines.size)
    and is_i32(side.stamps.size)
    and (every rect in side.outlines { rect_fits(rect) })
    and every stamp in side.stamps { stamp_fits(stamp) }
}

spec fn Artwork.is_encodable(self) -> Bool { side_fits(@face) and side_fits(@back) }

// Each of these says that bytes can be read in only one way, whatever comes after them.
proof fn one_number(a: Int, after_a: [u8], b: Int, after_b: [u8]) {
  require is_i32(a) and is_i32(b) and number_bytes(a) + after_a == number_bytes(b) + after_b
  claim a == b and after_a == after_b
}

proof fn one_rect(a: Rect, b: Rect) {
  require rect_fits(a) and rect_fits(b) and rect_bytes(a) == rect_bytes(b)
  claim a == b

  // The numbers are read in turn.
  one_number(a.left, rect_bytes(a)[4..], b.left, rect_bytes(b)[4..])
  one_number(a.top, rect_bytes(a)[8..], b.top, rect_bytes(b)[8..])
  one_number(a.right, rect_bytes(a)[12..], b.right, rect_bytes(b)[12..])
  one_number(a.bottom, [], b.bottom, [])
}

proof fn one_stamp(a: Stamp, b: Stamp) {
  require stamp_fits(a) and stamp_fits(b) and stamp_bytes(a) == stamp_bytes(b)
  claim a == b

  // The numbers are read in turn. The rest follows, since no two colors have the same levels.
  one_number(a.x, stamp_bytes(a)[4..], b.x, stamp_bytes(b)[4..])
  one_number(a.y, stamp_bytes(a)[8..], b.y, stamp_bytes(b)[8..])
  one_number(a.em, stamp_bytes(a)[12..], b.em, stamp_bytes(b)[12..])
}

// Two lists of as many items, whose bytes are the same, have the same bytes item by item.
proof fn one_list<T: Exact>(a: [T], after_a: [u8], b: [T], after_b: [u8], bytes: fn(T) -> [u8]) {
  require a.size == b.size and every at in 0..a.size { bytes(a[at]).size == bytes(b[at]).size }
  require a.flat_map(bytes) + after_a == b.flat_map(bytes) + after_b
  claim after_a == after_b and every at in 0..a.size { bytes(a[at]) == bytes(b[at]) }

  if a.size > 0 {
    last = a.size - 1
    one_list(a[..last], bytes(a[last]) + after_a, b[..last], bytes(b[last]) + after_b, bytes)
  }
}

proof fn one_side(a: Side, after_a: [u8], b: Side, after_b: [u8]) {
  require side_fits(a) and side_fits(b) and side_bytes(a) + after_a == side_bytes(b) + after_b
  claim a == b and after_a == after_b

  // The two counts come first, so both sides have as many outlines and as many stamps.
  from_stamps_a = a.stamps.flat_map(stamp => stamp_bytes(stamp)) + after_a
  from_stamps_b = b.stamps.flat_map(stamp => stamp_bytes(stamp)) + after_b
  one_list(a.outlines, from_stamps_a, b.outlines, from_stamps_b, rect => rect_bytes(rect))
  one_list(a.stamps, after_a, b.stamps, after_b, stamp => stamp_bytes(stamp))
  prove every at, rect in a.outlines { rect == b.outlines[at] } by {
    one_rect(rect, b.outlines[at])
  }

  prove every at, stamp in a.stamps { stamp == b.stamps[at] } by { one_stamp(stamp, b.stamps[at]) }
}
