// A Session runs the view with no terminal.
import ./deck { Deck }

test "the screen lists the cards" {
  var app = App.new(Deck.parse("name\nImp\nOgre\n")), session = ui.Session.new((80, 24))
  frame = session.render((edit provider) => with ui.View = edit provider { show(edit app) })
  expect frame.text().contains("Imp") and frame.text().contains("Ogre")
}
