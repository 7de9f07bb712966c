// What the screen shows, and what each key does.
import extra/term_ui as ui
import ./app { App }

// This runs again after every key or timer, so it changes the state only inside a handler.
pub fn show(edit app: App) {
  ui.panel("Cards", height: :fill, () => for card in app.deck.cards { ui.label(card.label()) })
  if ui.is_pressed(:char('q'), help: "quit") { ui.quit() }
  ui.key_help()
}
