// The main screen and its keys. The other tests of the screen are in view_tests/, and view.fakes
// has what they all share.
import ./style { Style }

test "the screen opens on the worst card, and lists all that don't fit" {
  screen = start().screen
  expect screen.contains("12 cards, 27 copies") and screen.contains("2 don't fit")
  expect screen.contains("✗ Mutiny") and screen.contains("✗ Admiral")
  expect screen.contains("title loses “Drowned Fleet”")
}

test "a list with no cards or known columns says what to do" {
  var run = start("spell\n")
  run.press("\tnNw")
  expect run.screen.contains("Add some rows") and run.screen.contains("Press t")
}

test "the lists mark a card that's far too full, and one whose quantity can't be read" {
  var run = start("title,quantity,rules\nImp,lots,Draw\nTome,1,{"Draw a card. ".repeat(1000)}\n")
  expect run.screen.contains("2 cards, 1 copy") and run.screen.contains("2 don't fit")
  expect run.row_of("×").contains("✗ Tome") and run.row_of("✗ Tome").contains(">999%")
  expect run.row_of("✗ Imp").contains("×?")
  run.press("p")
  expect run.dialog_text().contains("Nothing can be printed until every card has a quantity.")
}

test "n and N go through the cards, the worst first, and w goes back" {
  expect after("n").shown_name() == "Mutiny"
  expect after("nn").shown_name() == "Lamplighter"
  expect after("N").shown_name() == "Dead Calm"
  expect after("nnnw").shown_name() == "Admiral of the Drowned Fleet"
}

test "a list that's saved again stays on the same card, or else goes to the worst" {
  var run = start("title\nImp\nOgre\nAdmiral of the Drowned Fleet\n")
  run.press("N")
  run.editor.app.reload(Deck.parse("title\nOgre\nImp\nAdmiral of the Drowned Fleet\n"))
  expect run.shown_name() == "Ogre"
  run.editor.app.reload(Deck.parse("title\nImp\nAdmiral of the Drowned Fleet\n"))
  expect run.shown_name() == "Admiral of the Drowned Fleet"
}

test "f shows the back, until a frame is changed" {
  var run = after("db{clear_input}Tides \{moon}\r")
  run.press(escape)
  run.press("f")
  expect run.screen.contains("Tides ☾")
  run.press("N")
  expect run.screen.contains("Event") and not run.screen.contains("Tides")
  run.press("nj")
  expect not run.screen.contains("Tides")
}

test "Tab goes round the frames" {
  expect after("\t\t").editor.app.selected == 2 and after(shift_tab).editor.app.selected == 5
}

test "arrows and hjkl move a frame, and with Shift they resize it" {
  expect after("{right}jjkHH{shift_down}").screen.contains("title: text, 53×8 mm at 5,5, 13 pt")
}

test "keys change the selected frame's style" {
  frame = after("+baavo").design().frames[0]
  expect frame.style == Style { points: 14, weight: :regular, align: :right, anchor: :bottom }
  expect frame.is_outlined
}

test "a new frame is tied to the chosen column, put where there's room, and selected" {
  var run = start("title,loot\nImp,2 gem\n")
  run.press("s{down}\r")
  expect run.screen.contains("loot: symbols, 55×6 mm at 4,11") and run.screen.contains("◆ ◆")
}

test "a new frame goes in the middle if no strip of the card is free" {
  expect after("t\r").screen.contains("title: text, 55×6 mm at 4,41, 9 pt, on every card")
}

test "a frame can be tied to another column" {
  expect after("c{down}{down}\r").design().frames[0].column == "type"
}

test "changes can be undone and redone, and a key that changes nothing isn't one" {
  expect after("\txhhhhhhhhuuuuuuuuu").design() == start().design()
  expect after("\txu").editor.app.selected == 1
  expect after("hhhhhhhu").design() == after("hhh").design()
  expect after("jJuuU").design() == after("j").design()
  expect after("julU").design() == after("l").design()
}

test "keys for a frame do nothing once the last is removed" {
  expect after("xxxxxxxjJ+<>b").design().frames.is_empty()
}

test "Page Down, Page Up, = and Delete do as n, N, + and x do, and ? closes the help too" {
  var run = after("f{page_down}")
  expect run.shown_name() == "Mutiny" and run.screen.contains("Playtest")
  run.press(page_up.repeat(2))
  expect run.shown_name() == "Dead Calm" and run.screen.contains("Event")
  expect not run.screen.contains("No ship moves")
  run.press("=")
  expect run.shown_name() == admiral and run.screen.contains("Admiral of the…")
  expect run.screen.contains("title: text, 55×7 mm at 4,4, 14 pt")
  run.press(delete)
  expect run.design().frames.all(frame => frame.column != "title")
  expect run.screen.contains("cost: symbols")
  run.press("?")
  expect run.screen.contains("╭ Help")
  run.press("?")
  expect not run.screen.contains("╭ Help")
}

test "a dialog takes the keys, and Esc closes it" {
  var run = after("{each("t", "s", "c", "i", "d", "p", "?")}xj")
  run.press(escape)
  expect run.editor.dialog is none and run.design() == start().design()
}

test "the help fits the screen" {
  screen = after("?").screen
  expect screen.contains("add a text box / symbol row") and screen.contains("Esc close")
  expect screen.contains("< / >") and screen.contains("its type may shrink to")
  expect screen.contains("faces only for cards in sleeves") and screen.contains("↻\u{a0}tap")
}

test "any keys on a screen of any size leave a real frame and card selected" (
  choices: List<u8>,
  columns: u8,
  rows: u8,
) {
  keys = "hjklHJKL+-<>baovxuUtscidpfnNw?\t\r\r\r\x1b\x1b".char_list().map(key => "{key}") + [down]
  var run = start("title,cost,rules\nImp,coin,Draw a card.\nOgre,2 star,\n")
  run.session.resize((Int(columns) / 2, Int(rows) / 6))
  for choice in choices {
    run.press(keys[choice % keys.size])
    expect run.editor.app.shown_card() is not none
    expect run.design().frames.is_empty() or run.editor.app.selected_frame() is not none
  }
}
