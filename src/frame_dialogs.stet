// The dialogs in which frames are added, tied to columns and given conditions.
import extra/term_ui as ui
import ./cell_value { single_spaced, value_key }
import ./condition { Condition }
import ./deck { Deck }
import ./editor { Editor }
import ./panels { faint }
import ./template { Kind }

// Returns the item that was chosen. Choosing one or pressing Esc closes the dialog.
fn menu(edit editor: Editor, title: Str, items: [Text]) -> Size? {
  var chosen: Size? = none
  ui.dialog(title, title, () => {
    height: ui.Length = :fixed(items.size.clamp(1, 12))
    editor.choice =
      ui.list("menu", items.size, editor.choice, height: height, at => ui.label(items[at]))
    ui.label("↑↓ choose  Enter accept  Esc cancel", style: faint)
    if editor.choice < items.size and ui.is_pressed(:enter) { chosen = editor.choice }
    if chosen is not none or ui.is_pressed(:escape) { editor.dialog = none }
  })

  chosen
}

fn choose_column(edit editor: Editor, title: Str) -> Text? {
  columns = copy editor.app.deck.columns
  columns[try menu(edit editor, title, columns)]
}

pub fn add_frame(edit editor: Editor, kind: Kind) {
  title = if kind is :text { "Add a text box for" } else { "Add a symbol row for" }
  column = choose_column(edit editor, title) else return
  editor.app.revise((edit design) => design.add_new(column, kind))
}

pub fn tie_frame(edit editor: Editor) {
  column = choose_column(edit editor, "Tie this frame to") else return
  editor.app.change_frame((edit frame) => frame.column = column)
}

pub fn choose_condition_column(edit editor: Editor) {
  columns = copy editor.app.deck.columns
  items: List<Text> = ["on every card"]
  chosen = menu(
    edit editor,
    "Show this frame",
    items + columns.map(column => "depending on {column}…"),
  ) else return
  if chosen == 0 {
    editor.app.change_frame((edit frame) => frame.condition = :always)
  } else {
    editor.open(:condition(columns[chosen - 1]))
  }
}

pub fn choose_condition(edit editor: Editor, column: Str) {
  conditions = conditions_on(editor.app.deck, column)
  chosen =
    menu(edit editor, "Show this frame only", conditions.map(each => each.describe())) else return
  editor.app.change_frame((edit frame) => frame.condition = conditions[chosen])
}

// Offers each value that the column has, so that none can be misspelled.
fn conditions_on(deck: Deck, column: Str) -> List<Condition> {
  var conditions: List<Condition> = [:filled(column), :empty(column)], seen = Set<Text>()
  for card in deck.cards {
    value = single_spaced(card.cell(column))
    key = value_key(value)
    if value.is_empty() or seen.has(key) { continue }
    seen.add(key)
    conditions.push(:equals(column, value))
    conditions.push(:differs(column, value))
  }

  conditions
}
