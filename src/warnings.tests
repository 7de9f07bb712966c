import ./deck { Deck }
import ./template { Area }

// Returns the warnings for a design that has a power frame with each of the conditions.
fn warnings_for(conditions: [Condition], list: Str) -> List<Text> {
  var design = Template.new()
  for condition in conditions {
    design.add(Frame { column: "power", area: Area { x: 0, y: 0, width: 9, height: 9 }, condition })
  }

  find(design, Deck.parse(list).cards).map(warning => warning.describe())
}

test "each frame that depends on a value that no card has in that column gets a warning" {
  conditions: List<Condition> = [
    :equals("type", "Unit"),
    :equals("type", "Creature"),
    :differs("type", "Event"),
  ]
  expect warnings_for(conditions, "title,type\nUnit,Creature\nEvent,\n") == [
    "⚠ power shows on no card, since no card's type is “Unit”",
    "⚠ power shows on every card, since no card's type is “Event”",
  ]
}

test "one card with the value is enough, however it's typed, and even with no copies" {
  condition = each(Condition.equals("type", "Épée"), Condition.differs("type", "Épée"))
  row = each("Épée,1", " ÉPÉE ,1", "e\u{301}pe\u{301}e,1", "Épée,0", "Épée,lots")
  expect warnings_for([condition], "type,qty\nEpee,1\n{row}\n").is_empty()
  expect warnings_for([condition], "type,qty\nEpee,1\n").size == 1
}

test "there's no warning of a value that every card has" {
  expect warnings_for([:differs("type", "Unit")], "type\nUnit\nunit\n").is_empty()
}

test "there's no warning for a condition that names no value" {
  conditions: List<Condition> = [:always, :filled("type"), :empty("title")]
  expect warnings_for(conditions, "title,type\nImp,\n").is_empty()
}

test "there's no warning for a list with no cards, or a column that it lacks" {
  conditions: List<Condition> = [:equals("type", "Unit"), :differs("type", "Event")]
  expect warnings_for(conditions, each("title,type\n", "title\nImp\n")).is_empty()
}

type Cell = empty | spaces | text

table spelling(cell: Cell) -> Str {
  :empty  => ""
  :spaces => " \u{a0}"
  :text   => " lost"
}

test "each card that has text which no frame could show gets one warning, after the frames'" (
  are_named: [Bool; 4],
  rows: List<([Cell; 4], Bool)>,
) {
  var list = "qty", expected: List<Text> = []
  for at, is_named in are_named {
    list.add(if is_named { ",column {at}" } else { ", " })
  }

  list.add(",title")
  for at, (cells, has_copies) in rows {
    quantity = if has_copies { 1 } else { 0 }
    list.add("\n{quantity},{cells.map(cell => spelling(cell)).join(",")},Card {at % 3}")
  }

  if not rows.is_empty() {
    expected.push("⚠ power shows on no card, since no card's title is “Imp”")
  }

  for at, card in Deck.parse(list).cards {
    if card.cells.count((_, cell) => cell == "lost") < rows[at].0.count(cell => cell is :text) {
      expected.push("⚠ Card {at % 3} has text in a column with no name")
    }
  }

  expect warnings_for([:equals("title", "Imp")], list) == expected
}
