// The dialog that says what would be printed and what's wrong with it, and the report that follows.
import extra/term_ui as ui
import ./app { App }
import ./editor { Editor }
import ./history { Status }
import ./layout
import ./panels { alarm, faint, notice }
import ./printing { Scope }
import ./style { in_points }

pub fn show(edit editor: Editor) {
  ui.dialog("print", "Print", width: :fixed(74), gap: 1, () => {
    problem_list(editor.app)
    shrunk_count(editor.app)
    warning_list(editor.app)
    if editor.list_problem is some(problem) {
      ui.text("Nothing can be printed: {problem}", style: alarm)
    } else {
      choices(edit editor)
    }

    found = editor.app.survey
    has_two_lists = not found.listed.is_empty() and not found.warnings.is_empty()
    ui.label(
      if has_two_lists { "Tab switch which list scrolls  Esc cancel" } else { "Esc cancel" },
      style: faint,
    )
    if ui.is_pressed(:escape) { editor.dialog = none }
  })
}

fn problem_list(app: App) {
  listed = app.survey.listed
  if listed.is_empty() { return ui.label("Every card fits.") }
  ui.column(() => {
    heading = listed.size.with_noun("card doesn't", "cards don't")
    ui.label("{heading} fit, and will print like this (↑↓ scroll):", style: alarm)
    ui.scroll_list("problems", listed.size, height: :at_most(8), place => {
      at = listed[place]
      problems = layout.describe(app.survey.verdicts[at].problems)
      ui.text("✗ {app.deck.cards[at].label()}: {problems}")
    })
  })
}

fn shrunk_count(app: App) {
  smallest = app.survey.smallest_shrunk() else return
  count = app.survey.verdicts.count(verdict => verdict.shrinkage() > 0)
  ui.label(
    "{count.with_noun("card has", "cards have")} shrunk type, down to {in_points(smallest)} pt.",
    style: notice,
  )
}

// On a small screen the two lists shrink in proportion, so the limit leaves the cards some rows.
fn warning_list(app: App) {
  warnings = app.survey.warnings
  if warnings.is_empty() { return }
  ui.scroll_list("warnings", warnings.size, height: :at_most(24), at => {
    ui.text(warnings[at].describe(), style: notice)
  })
}

fn choices(edit editor: Editor) {
  if editor.app.deck.cards.any(card => card.quantity is none) {
    return ui.text("Nothing can be printed until every card has a quantity.", style: alarm)
  }

  if editor.app.deck.quantity_column() is none {
    ui.text("The list has no quantity column, so each card prints once.")
  }

  statuses = editor.app.statuses()
  ui.column(() => {
    if not editor.app.design.sides.has_backs() { ui.label("Faces only: there will be no backs.") }
    choice(edit editor, statuses, 'a', :everything, "all cards")
    choice(edit editor, statuses, 'c', :changed, "changed cards (*)")
    if statuses.has(:short) {
      choice(
        edit editor,
        statuses,
        'm',
        :changed_or_short,
        "changed cards, and those with more copies (+)",
      )
    }
  })
}

fn choice(edit editor: Editor, statuses: [Status], key: Char, scope: Scope, title: Str) {
  copies = printing.quantities(editor.app.deck.cards, statuses, scope)
    else panic("every card has a quantity")
  ui.label("{key}  {title}: {printing.describe(editor.app.design, copies)}")
  if ui.is_pressed(:char(key)) { editor.print_request = scope }
}

// Says how a printing went.
pub fn show_report(edit editor: Editor, message: Str) {
  ui.dialog("report", "Print", width: :fixed(60), gap: 1, () => {
    ui.text(message)
    ui.label("Enter close", style: faint)
    if ui.is_pressed(:enter) or ui.is_pressed(:escape) { editor.dialog = none }
  })
}
