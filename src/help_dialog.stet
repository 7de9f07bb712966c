// The dialog that lists the keys and the symbols.
import extra/term_ui as ui
import ./content { Symbol }
import ./editor { Editor }
import ./panels { faint }

const key_guide = """
  Tab        next frame                t / s   add a text box / symbol row
  ←↑↓→ hjkl  move the frame            c       tie it to another column
  Shift+←↑↓→ resize it, as do HJKL     i       show it only on some cards
  + / -      larger / smaller type     x       remove it
  < / >      lower / raise the smallest size that its type may shrink to
  b / o      bold / outline            u / U   undo / redo
  a / v      align across / down       n / N   next / previous card
  f          flip the card over        w       worst card in the deck
  d          card size, back, paper    p / q   print / quit
  d, then o  print faces and backs, or faces only for cards in sleeves
  """

pub fn show(edit editor: Editor) {
  ui.dialog("help", "Help", width: :fixed(78), gap: 1, () => {
    ui.column(() => for line in key_guide.lines() { ui.label(line) })
    ui.text("↓ marks a card whose type has shrunk. Beside a frame, it counts them.")
    ui.text("In cards.csv, write symbols as “2 coin, sword” in a row or \{coin} in text.")
    ui.text(Symbol.all.map(symbol => "{symbol.char}\u{a0}{symbol.name}").join("  "))
    ui.label("Esc close", style: faint)
    if ui.is_pressed(:escape) or ui.is_pressed(:char('?')) { editor.dialog = none }
  })
}
