// Frames that only some cards show.
import /src/layout
import /src/view { Run, after, down, shift_tab, start }

test "a frame can be kept for cards with a certain value" {
  var run = after("i{down.repeat(3)}\r")
  expect run.screen.contains("if type is Event") and run.screen.count("if type is Unit") == 1
  run.press("{down.repeat(4)}\r")
  expect run.design().frames[0].condition == :equals("type", "Tactic")
  expect not run.screen.contains("✗ Admiral")
  run.press("i\r")
  expect run.design() == start().design()
}

test "a value is offered once, however its accent was typed" {
  var run = start("title\nÉpée\nE\u{301}pe\u{301}e\n")
  run.press("i{down}\r")
  expect run.screen.count("unless title is") == 1
}

const sea_units = """
  title,quantity,type,power
  A,1,Sea Unit,7
  B,1,Sea  Unit,7
  C,1,Sea\u{a0}Unit,7
  D,1,SeaUnit,7
  """

fn Run.cards_with_power(self) -> Text {
  cards = @editor.app.deck.cards.filter(card => {
    layout.lay_out(@design(), card).face[2].setting.marks.map(mark => mark.letter.char) == ['7']
  })

  cards.map(card => card.name).join(" ")
}

test "values that differ only in their spaces are one value" {
  (steps, names) = each((2, "A B C"), (3, "D"))
  var run = start(sea_units)
  run.press("{shift_tab}i{down.repeat(3)}\r")
  expect run.screen.count("unless type is") == 2
  expect run.screen.contains("if type is Sea Unit") and run.screen.contains("if type is SeaUnit")
  run.press("{down.repeat(steps)}\r")
  expect run.cards_with_power() == names

  run.save_list(sea_units.replace("A,1,Sea Unit,7\n", ""))
  expect not run.screen.contains("⚠")
  run.press("i{down.repeat(3)}\r")
  expect run.screen.contains("unless type is Sea Unit")
}
