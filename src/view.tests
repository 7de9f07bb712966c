// A Session runs the view with no terminal.
import ./deck { Deck }
import ./starter

const shift_tab = "\x1b[Z"

type Run { app: App, session: ui.Session, screen: Text = "" }

fn start(list: Str = starter.sample_list.utf8_lossy()) -> Run {
  deck = Deck.parse(list)
  var run = Run {
    app: App.new(deck, starter.design_for(deck.columns)),
    session: ui.Session.new((80, 24)),
  }

  run.press("")
  run
}

fn Run.press(edit self, keys: Str) {
  @session.send_keys(keys)
  frame = @session.render((edit provider) => with ui.View = edit provider { show(edit @app) })
  @screen = frame.text()
}

fn after(keys: Str) -> Run {
  var run = start()
  run.press(keys)
  run
}

fn Run.shown_name(self) -> Text { @app.shown_card()?.name else "" }

test "it opens on the worst card, and lists all that don't fit" {
  screen = start().screen
  expect screen.contains("12 cards, 27 copies") and screen.contains("2 don't fit")
  expect screen.contains("✗ Mutiny") and screen.contains("✗ Admiral")
  expect screen.contains("title loses “Drowned Fleet”")
}

test "n and N go through the cards, the worst first, and w goes back" {
  expect after("n").shown_name() == "Mutiny"
  expect after("nn").shown_name() == "Lamplighter"
  expect after("N").shown_name() == "Dead Calm"
  expect after("nnnw").shown_name() == "Admiral of the Drowned Fleet"
}

test "Tab goes round the frames" {
  expect after("\t\t").app.selected == 2 and after(shift_tab).app.selected == 5
}

test "a list with no cards or known columns says what to do" {
  var run = start("spell\n")
  run.press("\tnNw")
  expect run.screen.contains("Add some rows") and run.screen.contains("Press t")
}
