import ./deck { Deck }

test "a condition picks out cards, whatever their capitals" {
  cards = Deck.parse("name,type\nImp,Unit\nZap,spell\nDud,\n").cards
  (condition, names) = each(
    (Condition.always, "Imp Zap Dud"),
    (Condition.filled("type"), "Imp Zap"),
    (Condition.empty("type"), "Dud"),
    (Condition.equals("type", "unit"), "Imp"),
    (Condition.differs("type", "Spell"), "Imp Dud"),
  )
  expect cards.filter(card => condition.holds_for(card)).map(card => card.name).join(" ") == names
}

test "a condition holds however an accent was typed" {
  card = Deck.parse("type\n{each("Épée", "E\u{301}pe\u{301}e")}\n").cards[0]
  expect Condition.equals("type", "épée").holds_for(card)
  expect not Condition.differs("type", "épée").holds_for(card)
  expect not Condition.equals("type", "epee").holds_for(card)
}

const white_space: List<Char> = List
  .filled_by(0x3001, code => Char.of(u32(code)) else panic("it's below the surrogates"))
  .filter(char => char.is_space())

type Word = a | b | ab

// Each word comes after one or more of Unicode's white space characters.
type Spelling = List<(u8, List<u8>, Word)>

fn spelled(value: Spelling) -> Text {
  var text = ""
  for (first, others, word) in value {
    for choice in [first] + others { text.push_char(white_space[choice % white_space.size]) }
    text.add(word.name)
  }

  text
}

test "a cell has a condition's value just when they have the same words, however they're spaced" (
  cell: Spelling,
  other: Spelling,
  respacing: [u8; 3],
) {
  respaced: Spelling = List.filled_by(cell.size, at => (respacing[at % 3], [], cell[at].2))
  card = Deck.parse("name,type\nImp,\"{spelled(cell)}\"\n").cards[0]
  for value in [other, respaced] {
    is_same = cell.map(each => each.2) == value.map(each => each.2)
    expect Condition.equals("type", spelled(value)).holds_for(card) == is_same
    expect Condition.differs("type", spelled(value)).holds_for(card) == not is_same
  }
}

test "Turkish İ doesn't match i in a condition" {
  expect not Condition.equals("type", "birim").holds_for(Deck.parse("type\nBİRİM\n").cards[0])
}
