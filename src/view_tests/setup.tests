// The deck setup, with the choice of faces only.
import /src/view { Run, admiral, after, clear_input, down, escape, numbered, sample, start }

test "the setup changes the paper, the flip and the card's size" {
  var run = after("dpfs{clear_input}7\r")
  expect run.screen.contains("Give a size") and run.design().card == start().design().card
  run.press("0x120\r")
  expect run.screen.contains("70x120 mm") and run.screen.contains("Letter")
  expect run.design().flip == :short_edge
}

test "going to another card size and back can change cards, and undo mends it" {
  var run = start()
  run.note_all_printed()
  run.set_up("s{clear_input}44x68\rs{clear_input}63x88\r")
  expect run.screen.contains("title: text, 55×8 mm") and run.screen.contains("* 11 changed")
  run.press("uu")
  expect run.screen.contains("title: text, 55×7 mm") and run.screen.contains("* 0 changed")
}

fn Run.setup_says(edit self, text: Str) -> Bool {
  @press("d")
  is_said = @screen.contains(text)
  @press(escape)
  is_said
}

test "o in the setup switches between faces and backs and faces only, and changes nothing else" {
  var run = after("d")
  expect run.screen.contains("o  print         faces and backs")
  run.press("o")
  expect run.screen.contains("o  print         faces only")
  run.press("o")
  expect run.screen.contains("faces and backs") and run.design() == start().design()
}

test "the choice of faces only can be undone and redone" {
  var run = start()
  run.set_up("o")
  run.press("u")
  expect run.setup_says("faces and backs")
  run.press("U")
  expect run.setup_says("faces only")
}

test "with faces only, the back's text and the flip can be set, and are kept" {
  var run = after("dofb{clear_input}Tides\r")
  expect ["faces only", "short edge", "Tides"].all(text => run.screen.contains(text))
  run.press("o")
  expect run.design() == after("dfb{clear_input}Tides\r").design()
}

const long_back: Text =
  sample.replace("bolt water,,Event", "bolt water,,Antidisestablishmentarianism")

test "with faces only no card is listed for its back, and its percentage is that of its face" {
  var run = start(long_back)
  expect run.lists_only([admiral, "Mutiny", "Squall"])
  while run.shown_name() != "Squall" { run.press("n") }
  expect run.shown_problems() == "back loses “tarianism”"
  listed_row = run.row_of("Squall")

  run.set_up("o")
  expect run.lists_only([admiral, "Mutiny"])
  while run.shown_name() != "Squall" { run.press("n") }
  expect run.row_of("Squall").contains(" 41%") and not run.screen.contains("This card")
  run.press("f")
  expect run.screen.contains("Its back isn't printed.") and not run.screen.contains("Antidis")

  run.set_up("o")
  expect run.lists_only([admiral, "Mutiny", "Squall"]) and run.row_of("Squall") == listed_row
  expect not run.screen.contains("isn't printed")
}

test "a frame on the face still lists a card for what's in its back column" {
  var run = start(long_back)
  run.set_up("o")
  run.press("c{down.repeat(7)}\r")
  expect run.design().frames[0].column == "back" and run.lists_only(["Mutiny", "Squall"])
}

test "a card of any size has room to say that its back isn't printed" {
  var run = after("dos{clear_input}{each("20x20", "20x265", "196x20", "196x265")}\r")
  run.press(escape)
  run.depend_on(numbered(3))
  run.press("f")
  expect run.screen.contains("Its back isn't printed.")
}
