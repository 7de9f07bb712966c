// Keeps the screen and the game's folder in step.
import ./app { App }
import ./editor { Editor }
import ./folder { FileProblem }
import ./pdf
import ./printing { Scope }
import ./starter

pub fn open(path: Path) -> Editor fails FileProblem {
  deck = folder.read_deck(path)
  design_file = folder.read_design(path)
  design = design_file.design else starter.design_for(deck.columns)
  printed = folder.read_ledger(path).ledger(design, deck.cards)
  Editor { app: App.new(deck, design, printed), design_file }
}

// After a failure the work goes on, and the next call tries again.
pub fn save_design(path: Path, edit editor: Editor) {
  editor.save_problem = none
  if editor.design_file.design == editor.app.design { return }
  editor.design_file.save(path, editor.app.design) catch e { editor.save_problem = e.message }
}

// A missing file is only saved again now, since a program that syncs the folder may remove it just
// before it puts another there.
pub fn close(path: Path, edit editor: Editor) {
  editor.design_file.forget_if_missing(path)
  save_design(path, edit editor)
}

// A list that can't be read, perhaps because it's half saved, leaves the last good one on the
// screen.
pub fn reload_list(path: Path, edit editor: Editor) {
  deck = folder.read_deck(path) catch e {
    editor.list_problem = e.message
    return
  }

  editor.list_problem = none
  if deck != editor.app.deck.value { editor.app.reload(deck) }
}

pub fn print(path: Path, edit editor: Editor, scope: Scope) {
  // The dialog has to have listed the problems of the very cards that print.
  seen = editor.app.deck
  reload_list(path, edit editor)
  report = if editor.list_problem is none and editor.app.deck.value == seen.value {
    save_printing(path, edit editor.app, scope)
  } else {
    "Nothing was printed, because cards.csv has just changed."
  }

  editor.open(:report(report))
}

// Returns what to tell the designer.
fn save_printing(path: Path, edit app: App, scope: Scope) -> Text {
  // The file that's saved is drawn from the cards that she asked for, as they were laid out.
  claim before folder.save_sheets(_, file) { last pdf.write returned written and written == file }
  claim before pdf.write(job) { printing.has_cards_due(job, old app, scope) }
  claim before pdf.write(job) { printing.lines_up(job, (old app).design) }
  claim before pdf.write(job) { printing.draws_the_deck(job, old app) }

  // If any copy is due, it does try to save the sheets.
  claim every at, card in (old app).deck.cards {
    if printing.copies_due(card, (old app).statuses()[at], scope) != 0 { folder.save_sheets called }
  }

  // Cards don't count as printed until their sheets are safe on the disk.
  claim before folder.save_ledger(_, _) { folder.save_sheets returned _ }
  claim identical(app, old app) or folder.save_sheets returned _

  // What's noted is just what was on those sheets, and the screen then goes by the same note.
  claim before folder.save_ledger(_, noted) {
    last pdf.write(job) returned _ and printing.is_noted(job, old app, noted)
  }

  claim if succeeds {
    after folder.save_sheets(_, _) returned _ { folder.save_ledger called }
  }

  claim every folder.save_ledger(_, noted) returned _ { identical(app.ledger.value, noted) }
  claim identical(app, old app) or folder.save_ledger returned _

  copies = printing.quantities(app.deck.cards, app.statuses(), scope)
    else panic("the dialog offered to print")
  if copies.all(quantity => quantity == 0) { return "There's nothing to print." }

  name = folder.save_sheets(path, pdf.write(printing.job_for(app, copies))) catch e {
    return "Nothing was printed: {e.message}"
  }

  report = """
    {name} has {printing.describe(app.design, copies)}.
    {printing.instructions(app.design)}
    """
  printed = app.ledger_after(copies)
  folder.save_ledger(path, printed) catch e {
    return "{report}\nIts cards may still count as changed: {e.message}"
  }

  app.note_printing(printed)
  report
}
