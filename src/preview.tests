import ./deck { Deck }
import ./template { Frame, Template }

fn sketch(frames: [Frame], list: Str, size: (Int, Int), selected: Size? = none) -> tui.Frame {
  var design = Template.new(), canvas = tui.Frame.new(size)
  for frame in frames { design.add(frame) }
  draw(edit canvas, design.card, layout.lay_out(design, Deck.parse(list).cards[0]).face, selected)
  canvas
}

const rules = Frame { column: "rules", area: Area { x: 0, y: 0, width: 21, height: 88 } }

const cost = Frame {
  column: "cost",
  kind: :symbols,
  area: Area { x: 42, y: 66, width: 21, height: 22 },
}

test "frames are drawn to scale, with their printed line breaks" {
  canvas = sketch([rules, cost], "rules,cost\nDraw a card now.,2 star\n", (44, 6), selected: 0)
  expect canvas.text().lines() == [
    "╭──────────────────────────────────────────╮",
    "│┏━━━━━━━━━━━━┓                            │",
    "│┃Draw a card ┃                            │",
    "│┃now.        ┃                            │",
    "│┗━━━━━━━━━━━━┛              [★ ★         ]│",
    "╰──────────────────────────────────────────╯",
  ]
}

test "letters that won't print are struck out" {
  canvas = sketch([rules], "rules\nWWWWWWWWW\n", (44, 6))
  struck = canvas.runs().flat_map(row => row.filter(run => run.style.strike).map(run => run.text))
  expect struck == ["WW"]
}

test "an ellipsis shows that there's more, even after an empty line" {
  expect sketch([rules], "rules\n\"a\nb\nc\n\nd\"\n", (44, 6)).text().contains("c…")
}

test "the sketch has an ellipsis just when it leaves out a letter" (
  are_filled: List<Bool>,
  rows: u8,
) {
  text = "x" + are_filled.map(is_filled => if is_filled { "\nx" } else { "\n" }).join("")
  screen = sketch([rules], "rules\n\"{text}\"\n", (44, 3 + Int(rows) % 20)).text()
  expect screen.contains("…") == (screen.count("x") < text.count("x"))
}

test "a frame that the card doesn't have is drawn only while it's selected" {
  hidden = Frame { ..rules, condition: :empty("rules") }
  expect not sketch([hidden], "rules\nGo\n", (44, 6)).text().contains("┌")
  selected = sketch([hidden], "rules\nGo\n", (44, 6), selected: 0).text()
  expect selected.contains("┏") and not selected.contains("Go")
}

test "any frame can be drawn on any screen" (frame: Frame, columns: u8, rows: u8) {
  list = "rules\n\"Draw \{bolt} one\n\ncard.\"\n"
  _ = sketch([Frame { ..frame, column: "rules" }], list, (Int(columns), Int(rows)), selected: 0)
}
