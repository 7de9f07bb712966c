import ./content { from_text, spell }
import ./template { Area }

// At 9 points a line is 3.7 mm tall, an o is 1.75 mm wide and a space is 0.9 mm.
fn set_in(text: Str, width: Int, height: Int, style: Style = Style {}) -> Setting {
  set(
    from_text(text, style.weight).letters,
    style.full_size(),
    style,
    Area { x: 0, y: 0, width, height }.rect(),
  )
}

fn Setting.lines(self) -> List<Text> {
  @marks.group_by(mark => mark.line).map((_, marks) => spell(marks.map(mark => mark.letter)))
}

fn Setting.cut_text(self) -> Text { spell(@cut_letters()) }

test "lines break between words, and where the text says" {
  expect set_in("oo oo oo\no", 8, 20).lines() == ["oo oo", "oo", "o"]
  expect set_in("oo oo\u{a0}oo", 8, 20).lines() == ["oo", "oo oo"]
  expect set_in("o\n\no", 8, 20).marks.map(mark => mark.line) == [0, 2]
}

test "lines that have no room are cut" {
  expect set_in("oo oo go oo", 9, 8).cut_text() == ""
  expect set_in("oo oo go oo", 9, 7).cut_text() == "go oo"
  expect set_in("oo", 8, 3).cut_text() == "oo"
}

test "a word that's too wide is cut and not split" {
  setting = set_in("100", 4, 20)
  expect setting.lines() == ["100"] and setting.cut_text() == "0" and setting.fill > full
}

test "longer text fills more of its room, even on the same number of lines" {
  expect set_in("", 20, 4).fill == 0
  expect set_in("oo", 20, 4).fill < set_in("ooo", 20, 4).fill < full
  expect full < set_in("oo", 20, 3).fill < set_in("ooo", 20, 3).fill
  expect 4900 < set_in("oooo", 14, 4).fill < 5100
}

test "text is aligned and anchored in its room" {
  corner = set_in("H", 20, 20, Style { align: :right, anchor: :bottom }).marks[0].ink()
  expect corner.right > 19_500 and corner.bottom > 19_000
  middle = set_in("H", 20, 20, Style { align: :center, anchor: :middle }).marks[0].ink()
  expect (middle.left + middle.right - 20_000).abs() < 100
  expect (middle.top + middle.bottom - 20_000).abs() < 200
}

test "ink that overhangs its letter is given room" {
  style = Style { points: 72, align: each(:left, :right), anchor: each(:top, :bottom) }
  expect set_in("jẤf", 60, 60, style).cut_text() == ""
}

test "text is cut just when it's more than full, and letters keep their order" (
  words: List<Text>,
  style: Style,
  area: Area,
) {
  setting =
    set(from_text(words.join(" "), style.weight).letters, style.full_size(), style, area.rect())
  expect setting.marks.any(mark => mark.is_cut) == (setting.fill > full)
  for at in 1..setting.marks.size {
    (before, after) = (setting.marks[at - 1], setting.marks[at])
    expect before.y < after.y or (before.y == after.y and before.ink().right <= after.ink().left)
  }
}

test "text that fits still fits in a larger frame" (
  words: List<Text>,
  style: Style,
  area: Area,
  wider: u8,
  taller: u8,
) {
  letters = from_text(words.join(" "), style.weight).letters
  room = area.rect()
  larger = Rect {
    ..room,
    right: room.right + 100 * Int(wider),
    bottom: room.bottom + 100 * Int(taller),
  }

  size = style.full_size()
  expect set(letters, size, style, room).fill > full
    or set(letters, size, style, larger).fill <= full
}

test "a size is ruled out only if it cuts a letter" (words: List<Text>, style: Style, area: Area) {
  letters = from_text(words.join(" "), style.weight).letters
  is_cut = set(letters, style.full_size(), style, area.rect()).marks.any(mark => mark.is_cut)
  expect is_cut or not overflows(letters, style.full_size(), area.rect())
}

test "text that's too long, too wide or too tall is ruled out" {
  (text, width, height) = each(("oo oo go oo", 9, 7), ("100", 4, 20), ("oo", 8, 3))
  expect overflows(from_text(text, :regular).letters, 18, Area { x: 0, y: 0, width, height }.rect())
}
