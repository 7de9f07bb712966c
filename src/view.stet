// What the screen shows, and what each key does.
import extra/term_ui as ui
import extra/tui
import ./app { App }
import ./deck { Card }
import ./dialogs
import ./editor { Editor }
import ./layout
import ./panels
import ./preview

// What the card and the panels keep for themselves. Warnings may take the rest of the screen.
const workspace_rows = 20

// This runs again after every key or timer, so it changes the state only inside a handler.
pub fn show(edit editor: Editor) {
  ui.intercept_keys(event => {
    editor.dialog is none and event is :key(key, mods) and press(edit editor, key, mods)
  })

  ui.with_size((columns, rows) => {
    panels.warnings(editor.app, columns, max(rows - workspace_rows, 2))
    workspace(edit editor.app, editor.shows_back)
    if editor.design_file.latest_copy is some(name) {
      ui.text(panels.copy_notice(name), style: panels.notice)
    }
  })

  status_line(editor)
  if editor.dialog is some(dialog) { dialogs.show(edit editor, dialog) }
}

fn status_line(editor: Editor) {
  if (editor.save_problem else editor.list_problem) is some(problem) {
    return ui.text(problem, style: panels.alarm)
  }

  ui.label(
    "? help  Tab frame  ←↑↓→ move  Shift+←↑↓→ resize  n card  p print  q quit",
    style: panels.faint,
  )
}

fn workspace(edit app: App, shows_back: Bool) {
  statuses = app.statuses()
  panels.summary(app, statuses)
  ui.row(height: :fill, () => {
    ui.canvas(width: :percent(56), (edit canvas) => draw_card(edit canvas, app, shows_back))
    ui.column(width: :fill, () => {
      panels.frames(edit app)
      panels.cards(edit app, statuses)
      panels.problems(app)
    })
  })

  panels.selection(app)
}

fn draw_card(edit canvas: tui.Frame, app: App, shows_back: Bool) {
  card = app.shown_card() else Card { name: "", row: 0, quantity: 0, cells: Map() }
  laid_out = layout.lay_out(app.design, card)
  if not shows_back {
    preview.draw(edit canvas, laid_out.size, laid_out.face, app.selected)
  } else if laid_out.back is some(back) {
    preview.draw(edit canvas, laid_out.size, [back], selected: none)
  } else {
    preview.draw_blank(edit canvas, laid_out.size, "Its back isn't printed.")
  }
}

// The letters are for terminals that don't report Shift with an arrow.
fn direction(key: tui.Key) -> (Int, Int)? {
  match key {
    :left | :char('h' | 'H') => (-1, 0)
    :right | :char('l' | 'L') => (1, 0)
    :up | :char('k' | 'K') => (0, -1)
    :down | :char('j' | 'J') => (0, 1)
    else => none
  }
}

// Returns false if the key does nothing.
fn press(edit editor: Editor, key: tui.Key, mods: tui.Mods) -> Bool {
  if mods is not (:plain | :shift) { return false }

  // Keys for frames turn the card face up, so that their effect can be seen.
  if key is not (:char('f' | 'n' | 'N' | 'w' | 'd') | :page_down | :page_up) {
    editor.shows_back = false
  }

  has_frame = editor.app.selected_frame() is not none
  match key {
    :char('t') => editor.open(:new_frame(:text))
    :char('s') => editor.open(:new_frame(:symbols))
    :char('c') if has_frame => editor.open(:frame_column)
    :char('i') if has_frame => editor.open(:condition_column)
    :char('d') => editor.open(:setup)
    :char('f') => editor.shows_back = not editor.shows_back
    :char('p') => editor.open(:print)
    :char('?') => editor.open(:help)
    :char('q') => ui.quit()
    else => return press_in_workspace(edit editor.app, key, mods)
  }

  true
}

fn press_in_workspace(edit app: App, key: tui.Key, mods: tui.Mods) -> Bool {
  if direction(key) is some((right, down)) {
    is_resizing = mods is :shift or key is :char('A'..='Z')
    if is_resizing { app.resize_frame(right, down) } else { app.move_frame(right, down) }
    return true
  }

  match key {
    :tab => app.step_frame(if mods is :shift { -1 } else { 1 })
    :char('n') | :page_down => app.step_card(1)
    :char('N') | :page_up => app.step_card(-1)
    :char('w') => app.show_worst()
    :char('+' | '=') => app.change_frame((edit frame) => frame.style.enlarge(1))
    :char('-') => app.change_frame((edit frame) => frame.style.enlarge(-1))
    :char('>') => app.change_frame((edit frame) => frame.style.raise_smallest(1))
    :char('<') => app.change_frame((edit frame) => frame.style.raise_smallest(-1))
    :char('b') => app.change_frame((edit frame) => frame.style.toggle_bold())
    :char('a') => app.change_frame((edit frame) => frame.style.next_align())
    :char('v') => app.change_frame((edit frame) => frame.style.next_anchor())
    :char('o') => app.change_frame((edit frame) => frame.is_outlined = not frame.is_outlined)
    :char('x') | :delete => app.remove_frame()
    :char('u') => app.undo()
    :char('U') => app.redo()
    else => return false
  }

  true
}
