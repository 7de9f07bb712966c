// The dialogs for what all the cards share: their size, their back and how they're printed.
import unicode
import extra/term_ui as ui
import ./editor { Editor }
import ./panels { alarm, faint }
import ./template { CardSize }

pub fn show(edit editor: Editor) {
  design = copy editor.app.design
  size = "{design.card.width}x{design.card.height}"
  ui.dialog("setup", "Deck setup", gap: 1, () => {
    ui.column(() => {
      ui.label("s  card size     {size} mm")
      ui.label("b  back's text   {design.back_text}")
      ui.label("p  paper         {design.paper.title}")
      ui.label("f  flip on the   {design.flip.title}")
      ui.label("o  print         {design.sides.title}")
    })

    ui.label("Esc close", style: faint)
    if ui.is_pressed(:char('s')) { editor.open(:card_size, typed: size) }
    if ui.is_pressed(:char('b')) { editor.open(:back_text, typed: design.back_text) }
    if ui.is_pressed(:char('p')) {
      editor.app.revise((edit next) => next.paper = if next.paper is :a4 { :letter } else { :a4 })
    }

    if ui.is_pressed(:char('f')) {
      editor.app.revise((edit next) => {
        next.flip = if next.flip is :long_edge { :short_edge } else { :long_edge }
      })
    }

    if ui.is_pressed(:char('o')) {
      editor.app.revise((edit next) => {
        next.sides = if next.sides.has_backs() { :faces_only } else { :faces_and_backs }
      })
    }

    if ui.is_pressed(:escape) { editor.dialog = none }
  })
}

pub fn ask_card_size(edit editor: Editor) {
  ui.dialog("size", "Card size in mm", width: :fixed(60), gap: 1, () => {
    is_entered = ui.text_input("size", edit editor.typed)
    ui.text("Poker is 63x88, bridge 57x89, mini 44x68 and tarot 70x120.", style: faint)
    if CardSize.parse(editor.typed) is some(size) {
      ui.label("Enter accept  Esc cancel", style: faint)
      if is_entered {
        editor.app.revise((edit design) => design.resize_card(size))
        editor.open(:setup)
      }
    } else {
      ui.label("Give a size from 20x20 to 196x265.", style: alarm)
    }

    if ui.is_pressed(:escape) { editor.open(:setup) }
  })
}

pub fn ask_back_text(edit editor: Editor) {
  ui.dialog("back", "Text on the back", width: :fixed(60), gap: 1, () => {
    if ui.text_input("back", edit editor.typed) {
      text = copy unicode.trim(editor.typed)
      editor.app.revise((edit design) => design.back_text = text)
      editor.open(:setup)
    }

    ui.text("A card with something in a column named back gets that instead.", style: faint)
    ui.label("Enter accept  Esc cancel", style: faint)
    if ui.is_pressed(:escape) { editor.open(:setup) }
  })
}
