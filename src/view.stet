// What the screen shows, and what each key does.
import extra/term_ui as ui
import extra/tui
import ./app { App }
import ./deck { Card }
import ./layout
import ./panels
import ./preview

// This runs again after every key or timer, so it changes the state only inside a handler.
pub fn show(edit app: App) {
  ui.intercept_keys(event => event is :key(key, mods) and press(edit app, key, mods))
  panels.summary(app)
  ui.row(height: :fill, () => {
    ui.canvas(width: :percent(56), (edit canvas) => draw_card(edit canvas, app))
    ui.column(width: :fill, () => {
      panels.frames(edit app)
      panels.cards(edit app)
      panels.problems(app)
    })
  })

  ui.label("Tab frame  n/N card  w worst  q quit", style: panels.faint)
}

fn draw_card(edit canvas: tui.Frame, app: App) {
  card = app.shown_card() else Card { name: "", row: 0, quantity: 0, cells: Map() }
  preview.draw(edit canvas, app.design.card, layout.lay_out(app.design, card).face, app.selected)
}

// Returns false if the key does nothing.
fn press(edit app: App, key: tui.Key, mods: tui.Mods) -> Bool {
  if mods is not (:plain | :shift) { return false }
  match key {
    :tab => app.step_frame(if mods is :shift { -1 } else { 1 })
    :char('n') | :page_down => app.step_card(1)
    :char('N') | :page_up => app.step_card(-1)
    :char('w') => app.show_worst()
    :char('q') => ui.quit()
    else => return false
  }

  true
}
