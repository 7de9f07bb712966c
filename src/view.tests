// A Session runs the view with no terminal.
import ./deck { Deck }
import ./starter
import ./template

const shift_tab = "\x1b[Z"
const right = "\x1b[C"
const shift_down = "\x1b[1;2B"
const to_rules = "\t\t\t\t"

type Run { app: App, session: ui.Session, screen: Text = "" }

fn start(list: Str = starter.sample_list.utf8_lossy()) -> Run {
  deck = Deck.parse(list)
  var run = Run {
    app: App.new(deck, starter.design_for(deck.columns)),
    session: ui.Session.new((80, 24)),
  }

  run.press("")
  run
}

fn Run.press(edit self, keys: Str) {
  @session.send_keys(keys)
  frame = @session.render((edit provider) => with ui.View = edit provider { show(edit @app) })
  @screen = frame.text()
}

fn after(keys: Str) -> Run {
  var run = start()
  run.press(keys)
  run
}

fn Run.shown_name(self) -> Text { @app.shown_card()?.name else "" }

test "it opens on the worst card, and lists all that don't fit" {
  screen = start().screen
  expect screen.contains("12 cards, 27 copies") and screen.contains("2 don't fit")
  expect screen.contains("✗ Mutiny") and screen.contains("✗ Admiral")
  expect screen.contains("title loses “Drowned Fleet”")
}

test "n and N go through the cards, the worst first, and w goes back" {
  expect after("n").shown_name() == "Mutiny"
  expect after("nn").shown_name() == "Lamplighter"
  expect after("N").shown_name() == "Dead Calm"
  expect after("nnnw").shown_name() == "Admiral of the Drowned Fleet"
}

test "Tab goes round the frames" {
  expect after("\t\t").app.selected == 2 and after(shift_tab).app.selected == 5
}

test "a list with no cards or known columns says what to do" {
  var run = start("spell\n")
  run.press("\tnNw")
  expect run.screen.contains("Add some rows") and run.screen.contains("Press t")
}

test "arrows and hjkl move a frame, and with Shift they resize it" {
  expect after("{right}jjkHH{shift_down}").screen.contains("title: text, 53×8 mm at 5,5, 13 pt")
}

test "resizing a frame shows the card that fits it worst, until that card fits" {
  var run = after("{to_rules}nnnJ")
  expect run.shown_name() == "Mutiny" and run.screen.contains("✗ Mutiny")

  // Its nine lines and the outline's padding take 35.3 mm.
  run.press("kkkkkkJJJJJJJ")
  expect run.screen.contains("55×35 mm") and run.screen.contains("✗ Mutiny")
  run.press("J")
  expect run.shown_name() == "Mutiny" and not run.screen.contains("✗ Mutiny")
  expect run.screen.contains("1 doesn't fit")
}

test "shrinking a frame lists every card that it now cuts off" {
  expect after("{to_rules}{"K".repeat(30)}").screen.contains("12 don't fit")
}

test "smaller type can make the whole deck fit" {
  expect after("----{to_rules}--").screen.contains("all fit")
}

test "keys change the selected frame's style" {
  frame = after("+baavo").app.design.frames[0]
  expect frame.style
    == template.Style { points: 14, weight: :regular, align: :right, anchor: :bottom }
  expect frame.is_outlined
}

test "changes can be undone and redone, and a key that changes nothing isn't one" {
  expect after("\txhhhhhhhhuuuuuuuuu").app.design == start().app.design
  expect after("\txu").app.selected == 1
  expect after("hhhhhhhu").app.design == after("hhh").app.design
  expect after("jJuuU").app.design == after("j").app.design
  expect after("julU").app.design == after("l").app.design
}

test "keys for a frame do nothing once the last is removed" {
  expect after("xxxxxxxjJ+b").app.design.frames.is_empty()
}
