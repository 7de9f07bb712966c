test "glyphs have the measurements that the font's tables give" {
  expect Weight.regular.glyph('j') == Glyph {
    weight: :regular,
    id: 77,
    advance: 512,
    left: -34,
    bottom: -426,
    right: 340,
    top: 1556,
  }

  expect Weight.bold.glyph('f')
    == Glyph { weight: :bold, id: 73, advance: 801, left: 35, bottom: 0, right: 819, top: 1556 }
}

test "the constants agree with both files" {
  file = each(Weight.all).file()
  head = find_table(file, "head")
  expect u16_at(file, head + 18) == units_per_em
  expect u16_at(file, head + 50) == 1  // Each glyph's location takes four bytes.
  expect i16_at(file, find_table(file, "hhea") + 4) == ascent
  expect i16_at(file, find_table(file, "hhea") + 6) == -descent
}

test "a space has width but no ink" {
  expect Weight.regular.glyph(' ') is some(space) and space.advance == 585 and not space.has_ink()
}

test "letters that share an outline share an id" {
  expect Weight.regular.glyph('\u{410}') == Weight.regular.glyph('A')
  expect Weight.regular.glyph('Á')?.id != Weight.regular.glyph('A')?.id
}

test "glyphs whose outline the fonts store twice share an id" {
  expect Weight.regular.glyph('\u{2010}') == Weight.regular.glyph('-')
  expect Weight.bold.glyph('★') == Weight.regular.glyph('★')
}

test "a character that the font lacks has no glyph" { expect Weight.bold.glyph('火') is none }

test "every character can be looked up" {
  weight = each(Weight.all)
  for code in 0..0x20000 {
    if Char.of(u32(code)) is some(char) and weight.glyph(char) is some(found) {
      expect found.left <= found.right and found.bottom <= found.top
    }
  }
}
