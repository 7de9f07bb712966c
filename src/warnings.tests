import ./deck { Deck }
import ./template { Area }

// Returns the warnings for a design that has a power frame with each of the conditions.
fn warnings_for(conditions: [Condition], list: Str) -> List<Text> {
  var design = Template.new()
  for condition in conditions {
    design.add(Frame { column: "power", area: Area { x: 0, y: 0, width: 9, height: 9 }, condition })
  }

  find(design, Deck.parse(list).cards).map(warning => warning.describe())
}

test "each frame that depends on a value that no card has in that column gets a warning" {
  conditions: List<Condition> = [
    :equals("type", "Unit"),
    :equals("type", "Creature"),
    :differs("type", "Event"),
  ]
  expect warnings_for(conditions, "title,type\nUnit,Creature\nEvent,\n") == [
    "⚠ power shows on no card, since no card's type is “Unit”",
    "⚠ power shows on every card, since no card's type is “Event”",
  ]
}

test "one card with the value is enough, however it's typed, and even with no copies" {
  condition = each(Condition.equals("type", "Épée"), Condition.differs("type", "Épée"))
  row = each("Épée,1", " ÉPÉE ,1", "e\u{301}pe\u{301}e,1", "Épée,0", "Épée,lots")
  expect warnings_for([condition], "type,qty\nEpee,1\n{row}\n").is_empty()
  expect warnings_for([condition], "type,qty\nEpee,1\n").size == 1
}

test "there's no warning of a value that every card has" {
  expect warnings_for([:differs("type", "Unit")], "type\nUnit\nunit\n").is_empty()
}

test "there's no warning for a condition that names no value" {
  conditions: List<Condition> = [:always, :filled("type"), :empty("title")]
  expect warnings_for(conditions, "title,type\nImp,\n").is_empty()
}

test "there's no warning for a list with no cards, or a column that it lacks" {
  conditions: List<Condition> = [:equals("type", "Unit"), :differs("type", "Event")]
  expect warnings_for(conditions, each("title,type\n", "title\nImp\n")).is_empty()
}
