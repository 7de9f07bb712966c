import ./deck { Deck }
import ./starter
import ./survey
import ./template { Template }

const columns = "title,type,cost,rules,power,notes,quantity,back"
const imp = "Imp,Unit,2 coin,Draw a card.,,weak,2,"

// The frames are title, cost, type, rules and power.
fn look_of(row: Str, change: fn(edit Template)) -> Look {
  deck = Deck.parse("{columns}\n{row}\n")
  var design = starter.design_for(deck.columns)
  change(edit design)
  survey.judge(design, deck.cards[0]).looks.for_sides(design.sides)
}

fn look_of_row(row: Str) -> Look {
  look_of(row, (edit _design) => {})
}

fn changes_imp(change: fn(edit Template)) -> Bool { look_of(imp, change) != look_of_row(imp) }

test "an edit to the list that doesn't show in print keeps the look" {
  (before, after) = each(
    ("weak", "strong"),
    (",2,", ",5,"),
    ("Draw a", " Draw  a"),
    ("2 coin", "Coin coin"),
    (",2,", ",2,Playtest"),
    ("Imp", "Im\u{440}"),
  )
  expect look_of_row(imp.replace(before, after)) == look_of_row(imp)
}

test "an edit to the list that shows in print changes the look" {
  (before, after) = each(
    ("Draw a card.", "\"Draw a card,\""),
    ("Draw a", "Drawa"),
    ("2 coin", "3 coin"),
    ("2 coin", "2 ◉"),
    (",,weak", ",1,weak"),
    (",2,", ",2,Event"),
  )
  expect look_of_row(imp.replace(before, after)) != look_of_row(imp)
}

test "bold type keeps the look of a title that has no bold form" {
  starred = imp.replace("Imp", "★")
  regular =
    look_of(starred, (edit design) => design.change(0, (edit title) => title.style.toggle_bold()))
  expect regular == look_of_row(starred)
}

test "an edit to text that's cut off keeps the look" {
  expect look_of_row("\"Imp\nof fire\"") == look_of_row("\"Imp\nof ice\"")
}

test "a change to the design that doesn't show on this card keeps the look" {
  expect not changes_imp((edit design) => design.resize(0, -9, 0))
  expect not changes_imp((edit design) => design.move(4, -9, 0))
  expect not changes_imp((edit design) => design.change(1, (edit cost) => cost.style.toggle_bold()))
  expect not changes_imp(
    (edit design) => design.change(0, (edit title) => title.condition = :filled("cost"))
  )
  expect not changes_imp((edit design) => (design.paper, design.flip) = (:letter, :short_edge))
  expect not changes_imp((edit design) => {
    design.add(copy design.frames[0])
    design.remove(0)
  })
}

test "a change to the design that shows on this card changes the look" {
  expect changes_imp((edit design) => design.move(0, 1, 0))
  expect changes_imp((edit design) => design.resize(3, 0, 1))
  expect changes_imp((edit design) => design.change(0, (edit title) => title.style.enlarge(-1)))
  expect changes_imp((edit design) => design.change(0, (edit title) => title.style.toggle_bold()))
  expect changes_imp((edit design) => design.back_text = "Tides")
  expect changes_imp((edit design) => design.resize_card(CardSize { width: 63, height: 89 }))
}

test "with faces only, a look has all of the face and nothing of the back" {
  face_look = look_of(imp, (edit design) => design.sides = :faces_only)
  expect face_look != look_of_row(imp)
  expect look_of(imp + "Event", (edit design) => design.sides = :faces_only) == face_look
  expect look_of("An " + imp, (edit design) => design.sides = :faces_only) != face_look
}

test "a look is the same from one version of the program to the next" {
  expect look_of_row(imp) == "db5de8a9f199115e99d4851b790cdc49bf92c69658ff8096b19a9bc48a6cde6c"
}

test "a look with curly quotes, accents or Cyrillic is the same from one version to the next" {
  text = "“Ève’s” ‘Гном’ – ×2…"
  expect look_of_row("{text},,,{text},,,1,")
    == "6057a1f996875d7b6f5d29b54a40bd5fdb85ad75a9268b5de46f4246f1c64906"
}
