// Keeps the screen and the game's folder in step.
import ./app { App }
import ./editor { Editor }
import ./folder { FileProblem }
import ./starter

pub fn open(path: Path) -> Editor fails FileProblem {
  deck = folder.read_deck(path)
  saved_design = folder.read_design(path)
  design = saved_design else starter.design_for(deck.columns)
  Editor { app: App.new(deck, design), saved_design }
}

// After a failure the work goes on, and the next call tries again.
pub fn save_design(path: Path, edit editor: Editor) {
  editor.save_problem = none
  if editor.saved_design == editor.app.design { return }
  folder.save_design(path, editor.app.design) catch e {
    editor.save_problem = e.message
    return
  }

  editor.saved_design = editor.app.design
}

// A list that can't be read, perhaps because it's half saved, leaves the last good one on the
// screen.
pub fn reload_list(path: Path, edit editor: Editor) {
  deck = folder.read_deck(path) catch e {
    editor.list_problem = e.message
    return
  }

  editor.list_problem = none
  if deck != editor.app.deck.value { editor.app.reload(deck) }
}
