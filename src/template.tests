import ./deck { Deck }

fn with_one_frame() -> Template {
  var design = Template.new()
  design.add(Frame { column: "rules", area: Area { x: 10, y: 20, width: 30, height: 40 } })
  design
}

test "a frame moves as far as the card's edge, and keeps its size" {
  var design = with_one_frame()
  design.move(0, 1, -2)
  expect design.frames[0].area == Area { x: 11, y: 18, width: 30, height: 40 }
  design.move(0, 100, -100)
  expect design.frames[0].area == Area { x: 33, y: 0, width: 30, height: 40 }
}

test "a frame grows as far as the card's edge, and keeps its corner" {
  var design = with_one_frame()
  design.resize(0, 100, -100)
  expect design.frames[0].area == Area { x: 10, y: 20, width: 53, height: 3 }
}

test "a condition picks out cards, whatever their capitals" {
  cards = Deck.parse("name,type\nImp,Unit\nZap,spell\nDud,\n").cards
  (condition, names) = each(
    (Condition.always, "Imp Zap Dud"),
    (Condition.filled("type"), "Imp Zap"),
    (Condition.empty("type"), "Dud"),
    (Condition.equals("type", "unit"), "Imp"),
    (Condition.differs("type", "Spell"), "Imp Dud"),
  )
  expect cards.filter(card => condition.holds_for(card)).map(card => card.name).join(" ") == names
}

test "a condition holds however an accent was typed" {
  card = Deck.parse("type\n{each("Épée", "E\u{301}pe\u{301}e")}\n").cards[0]
  expect Condition.equals("type", "épée").holds_for(card)
  expect not Condition.differs("type", "épée").holds_for(card)
  expect not Condition.equals("type", "epee").holds_for(card)
}

test "frames stretch with the card" {
  var design = with_one_frame()
  design.resize_card(CardSize { width: 126, height: 44 })
  expect design.frames[0].area == Area { x: 20, y: 10, width: 60, height: 20 }
}

test "a card size has to fit on the paper" {
  expect CardSize.parse(" 70 X 120") == CardSize { width: 70, height: 120 }
  expect CardSize.parse("196×265") is not none
  expect CardSize.parse(each("", "63", "63x", "19x88", "197x88", "63x266", "63.5x88")) is none
}

const white_space: List<Char> = List
  .filled_by(0x3001, code => Char.of(u32(code)) else panic("it's below the surrogates"))
  .filter(char => char.is_space())

type Word = a | b | ab

// Each word comes after one or more of Unicode's white space characters.
type Spelling = List<(u8, List<u8>, Word)>

fn spelled(value: Spelling) -> Text {
  var text = ""
  for (first, others, word) in value {
    for choice in [first] + others { text.push_char(white_space[choice % white_space.size]) }
    text.add(word.name)
  }

  text
}

test "a cell has a condition's value just when they have the same words, however they're spaced" (
  cell: Spelling,
  other: Spelling,
  respacing: [u8; 3],
) {
  respaced: Spelling = List.filled_by(cell.size, at => (respacing[at % 3], [], cell[at].2))
  card = Deck.parse("name,type\nImp,\"{spelled(cell)}\"\n").cards[0]
  for value in [other, respaced] {
    is_same = cell.map(each => each.2) == value.map(each => each.2)
    expect Condition.equals("type", spelled(value)).holds_for(card) == is_same
    expect Condition.differs("type", spelled(value)).holds_for(card) == not is_same
  }
}
