// What the print dialog says and offers.
import /src/view { after, numbered, sample, start, to_rules, with_narrow_title }

test "the print dialog lists the cards that don't fit, and counts the sheets" {
  screen = after("p").screen
  expect screen.contains("✗ Admiral of the Drowned Fleet: title loses “Drowned Fleet”")
  expect screen.contains("✗ Mutiny: rules loses") and screen.contains("27 copies on 3 sheets")
}

test "nothing is printed while a card has no quantity" {
  var run = start("title,qty\nImp,2\nOgre,\n")
  run.press("pa")
  expect run.screen.contains("✗ Ogre: quantity isn't") and run.editor.print_request is none
}

test "the print dialog counts the cards with shrunk type, and gives its smallest size" {
  var run = with_narrow_title()
  run.press("{to_rules}<<p")
  expect run.dialog_text().contains("4 cards have shrunk type, down to 7.5 pt.")

  // The rules are smaller than the title, but haven't shrunk.
  expect after("<<<p").dialog_text().contains("1 card has shrunk type, down to 10 pt.")
  expect not after(each("p", "\t<<<p")).dialog_text().contains("shrunk")
}

test "the print dialog has room to count shrunk type beside many problems and warnings" {
  var run = after("{to_rules}<{"K".repeat(30)}")
  run.depend_on(numbered(60))
  run.press("p")
  for text in [
    "│ ✗ ",
    "12 cards have shrunk type",
    "“Kind 0”",
    "all cards: 27 copies",
    "Esc cancel",
  ] {
    expect run.dialog_text().contains(text)
  }
}

test "with faces only, the print dialog says that there will be no backs" {
  expect not after("p").dialog_text().contains("backs")
  var run = start()
  run.set_up("o")
  run.press("p")
  expect run.screen.contains("there will be no backs")
  expect run.screen.contains("all cards: 27 copies on 3 sheets")
}

test "the print dialog has room to say that there will be no backs beside all its other lines" {
  var run = start(each(sample, sample.replace("quantity", "notes")))
  run.set_up("o")
  run.press("{to_rules}<{"K".repeat(30)}")
  run.depend_on(numbered(60))
  run.note_all_printed()
  run.save_list(
    run.editor.app.deck.columns.join(",") + "\n" + (sample.cut('\n').1 else "").repeat(2)
  )
  run.press("p")
  for text in [
    "│ ✗ ", "shrunk type", "“Kind 0”", "no backs", "a  all", "m  changed", "Esc cancel",
  ] {
    expect run.dialog_text().contains(text)
  }
}
