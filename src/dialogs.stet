// The dialogs in which frames are added, tied to columns and given conditions.
import extra/term_ui as ui
import ./cell_value { single_spaced, value_key }
import ./condition { Condition }
import ./content { Symbol }
import ./deck { Deck }
import ./editor { Dialog, Editor }
import ./panels { faint }
import ./print_dialog
import ./setup_dialog

const key_guide = """
  Tab        next frame                t / s   add a text box / symbol row
  ←↑↓→ hjkl  move the frame            c       tie it to another column
  Shift+←↑↓→ resize it, as do HJKL     i       show it only on some cards
  + / -      larger / smaller type     x       remove it
  < / >      lower / raise the smallest size that its type may shrink to
  b / o      bold / outline            u / U   undo / redo
  a / v      align across / down       n / N   next / previous card
  f          flip the card over        w       worst card in the deck
  d          card size, back, paper    p / q   print / quit
  d, then o  print faces and backs, or faces only for cards in sleeves
  """

pub fn show(edit editor: Editor, dialog: Dialog) {
  match dialog {
    :help => help(edit editor)
    :setup => setup_dialog.show(edit editor)
    :card_size => setup_dialog.ask_card_size(edit editor)
    :back_text => setup_dialog.ask_back_text(edit editor)
    :print => print_dialog.show(edit editor)
    :report(message) => report(edit editor, message)
    :new_frame(kind) => {
      title = if kind is :text { "Add a text box for" } else { "Add a symbol row for" }
      if choose_column(edit editor, title) is some(column) {
        editor.app.revise((edit design) => design.add_new(column, kind))
      }
    }
    :frame_column => if choose_column(edit editor, "Tie this frame to") is some(column) {
      editor.app.change_frame((edit frame) => frame.column = column)
    }
    :condition_column => choose_condition_column(edit editor)
    :condition(column) => choose_condition(edit editor, column)
  }
}

// Returns the item that was chosen. Choosing one or pressing Esc closes the dialog.
fn menu(edit editor: Editor, title: Str, items: [Text]) -> Size? {
  var chosen: Size? = none
  ui.dialog(title, title, () => {
    height: ui.Length = :fixed(items.size.clamp(1, 12))
    editor.choice =
      ui.list("menu", items.size, editor.choice, height: height, at => ui.label(items[at]))
    ui.label("↑↓ choose  Enter accept  Esc cancel", style: faint)
    if editor.choice < items.size and ui.is_pressed(:enter) { chosen = editor.choice }
    if chosen is not none or ui.is_pressed(:escape) { editor.dialog = none }
  })

  chosen
}

fn choose_column(edit editor: Editor, title: Str) -> Text? {
  columns = copy editor.app.deck.columns
  columns[try menu(edit editor, title, columns)]
}

fn choose_condition_column(edit editor: Editor) {
  columns = copy editor.app.deck.columns
  items: List<Text> = ["on every card"]
  chosen = menu(
    edit editor,
    "Show this frame",
    items + columns.map(column => "depending on {column}…"),
  ) else return
  if chosen == 0 {
    editor.app.change_frame((edit frame) => frame.condition = :always)
  } else {
    editor.open(:condition(columns[chosen - 1]))
  }
}

fn choose_condition(edit editor: Editor, column: Str) {
  conditions = conditions_on(editor.app.deck, column)
  chosen =
    menu(edit editor, "Show this frame only", conditions.map(each => each.describe())) else return
  editor.app.change_frame((edit frame) => frame.condition = conditions[chosen])
}

// Offers each value that the column has, so that none can be misspelled.
fn conditions_on(deck: Deck, column: Str) -> List<Condition> {
  var conditions: List<Condition> = [:filled(column), :empty(column)], seen = Set<Text>()
  for card in deck.cards {
    value = single_spaced(card.cell(column))
    key = value_key(value)
    if value.is_empty() or seen.has(key) { continue }
    seen.add(key)
    conditions.push(:equals(column, value))
    conditions.push(:differs(column, value))
  }

  conditions
}

fn report(edit editor: Editor, message: Str) {
  ui.dialog("report", "Print", width: :fixed(60), gap: 1, () => {
    ui.text(message)
    ui.label("Enter close", style: faint)
    if ui.is_pressed(:enter) or ui.is_pressed(:escape) { editor.dialog = none }
  })
}

fn help(edit editor: Editor) {
  ui.dialog("help", "Help", width: :fixed(78), gap: 1, () => {
    ui.column(() => for line in key_guide.lines() { ui.label(line) })
    ui.text("↓ marks a card whose type has shrunk. Beside a frame, it counts them.")
    ui.text("In cards.csv, write symbols as “2 coin, sword” in a row or \{coin} in text.")
    ui.text(Symbol.all.map(symbol => "{symbol.char}\u{a0}{symbol.name}").join("  "))
    ui.label("Esc close", style: faint)
    if ui.is_pressed(:escape) or ui.is_pressed(:char('?')) { editor.dialog = none }
  })
}
