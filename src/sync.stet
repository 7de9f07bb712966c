// Keeps the screen and the game's folder in step.
import ./app { App }
import ./editor { Editor }
import ./folder { FileProblem }
import ./printing
import ./starter

pub fn open(path: Path) -> Editor fails FileProblem {
  deck = folder.read_deck(path)
  saved_design = folder.read_design(path)
  design = saved_design else starter.design_for(deck.columns)
  Editor { app: App.new(deck, design), saved_design }
}

// After a failure the work goes on, and the next call tries again.
pub fn save_design(path: Path, edit editor: Editor) {
  editor.save_problem = none
  if editor.saved_design == editor.app.design { return }
  folder.save_design(path, editor.app.design) catch e {
    editor.save_problem = e.message
    return
  }

  editor.saved_design = editor.app.design
}

// A list that can't be read, perhaps because it's half saved, leaves the last good one on the
// screen.
pub fn reload_list(path: Path, edit editor: Editor) {
  deck = folder.read_deck(path) catch e {
    editor.list_problem = e.message
    return
  }

  editor.list_problem = none
  if deck != editor.app.deck.value { editor.app.reload(deck) }
}

pub fn print(path: Path, edit editor: Editor) {
  // The dialog has to have listed the problems of the very cards that print.
  seen = editor.app.deck
  reload_list(path, edit editor)
  if editor.list_problem is not none or editor.app.deck.value != seen.value {
    return editor.open(:report("Nothing was printed, because cards.csv has just changed."))
  }

  copies = printing.quantities(editor.app.deck.cards) else panic("the dialog offered to print")
  if copies.all(quantity => quantity == 0) {
    return editor.open(:report("There's nothing to print."))
  }

  design = editor.app.design
  name = folder.save_sheets(path, printing.to_pdf(editor.app, copies)) catch e {
    return editor.open(:report("Nothing was printed: {e.message}"))
  }

  editor.open(:report("""
    {name} has {printing.describe(design, copies)}.
    Print it at actual size on both sides of {design.paper.title} paper, flipped on the {design.flip.title}.
    """))
}
