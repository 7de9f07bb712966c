// Warnings, on the main screen and in the print dialog.
import io
import system { FakeDisk }
import /src/view { Run, admiral, after, down, escape, numbered, sample, shift_tab, start, to_rules }

const power_warning = "⚠ power shows on no card, since no card's type is “Unit”"
const creatures: Text = sample.replace(",Unit,", ",Creature,")

// Returns the sample with its power shown if type is Unit, and its title selected.
fn with_power_for_units() -> Run {
  var run = after("{shift_tab}i{down.repeat(3)}\r{down.repeat(2)}\r\t")
  expect run.design().frames[5].condition == :equals("type", "Unit")
  run
}

test "a value that's renamed in the list gets a warning, whichever frame is selected" {
  var run = with_power_for_units()
  expect run.editor.app.selected == 0 and not run.screen.contains("⚠")
  run.save_list(creatures)
  for _ in 0..6 {
    expect run.screen.contains(power_warning) and run.lists_only([admiral, "Mutiny"])
    run.press("\t")
  }
}

test "a warning comes and goes with the list and the design" {
  var run = with_power_for_units()
  run.save_list(creatures + "Spare,0,unit,,,,,\n")
  expect not run.screen.contains("⚠")
  run.save_list(creatures)
  expect run.screen.contains(power_warning)
  run.press("{shift_tab}{each("i\r", "x")}")
  expect not run.screen.contains("⚠")
  run.press("u")
  expect run.screen.contains(power_warning)
}

test "a column that's removed lists every card, in place of the warning" {
  var run = after("\ti{down.repeat(3)}\r{down.repeat(7)}\r")
  expect run.design().frames[1].condition == :differs("type", "Event")
  run.save_list(sample.replace(",2,Event,", ",2,Weather,").replace(",1,Event,", ",1,Weather,"))
  expect run.screen.contains("⚠ cost shows on every card, since no card's type is “Event”")

  var list = copy sample
  for cell in ["type", "Unit", "Tactic", "Event"] { list = list.replace(",{cell},", ",") }
  run.save_list(list)
  expect not run.screen.contains("⚠") and run.screen.contains("12 don't fit")
  expect run.shown_problems().contains("the list has no column type")
}

const slipped = "title,quantity,rules,\nScout,1,Draw two, then discard one\nGuard,2,Block,\n"
const slip_warning = "⚠ Scout has text in a column with no name"

test "text in a column with no name gets a warning, and marks no card" {
  var run = start(slipped)
  expect run.screen.count("⚠") == 1 and run.screen.contains(slip_warning)
  expect run.screen.contains("all fit") and run.lists_only([])
  run.press("p")
  expect run.dialog_text().count("⚠") == 1 and run.dialog_text().contains(slip_warning)
  run.press(escape)

  run.note_all_printed()
  run.save_list(slipped.replace("Draw two, then discard one", `"Draw two, then discard one",`))
  expect not run.screen.contains("⚠") and run.editor.app.statuses() == [:changed, :unchanged]
}

test "a warning calls a card with no name by its row" {
  screen = start("title,rules,\nImp,Draw,\n,Block,note\n").screen
  expect screen.count("⚠") == 1 and screen.contains("⚠ Row 3 has text in a column with no name")
}

test "warnings of unnamed columns follow those of frames, and the print dialog has them all" {
  var run = start("title,type,\n" + List.filled_by(40, at => "Imp {at},Unit,note\n").join(""))
  expect run.screen.contains("⚠ Imp 0 has") and run.screen.contains("and 39 more warnings")
  run.depend_on(["Fort"])
  expect run.screen.contains("“Fort”") and run.screen.contains("and 40 more warnings")
  run.press("p")
  expect run.dialog_text().contains("⚠ Imp 0 has")
  run.press(down.repeat(40))
  expect run.dialog_text().contains("⚠ Imp 39 has")
}

test "the screen has all the warnings if there's room, or else one and a count of the rest" {
  (rows, count, shown) = each((24, 3, 3), (24, 4, 1), (40, 19, 19), (40, 20, 1), (12, 3, 1))
  var run = start()
  run.session.resize((80, rows))
  run.depend_on(numbered(count))
  expect run.screen.count("⚠") == shown and run.screen.contains("“Kind {shown - 1}”")
  expect run.screen.contains("and {count - 1} more warnings") == (shown < count)
}

test "a warning's long value is wrapped, and doesn't push the count or the cards off the screen" {
  var run = start()
  run.depend_on(["{"very ".repeat(20)}long"])
  expect run.screen.contains("long”")
  run.press("u")
  run.depend_on(["very ".repeat(500), "Fort", "Ship"])
  expect run.screen.contains("type is “very very") and run.screen.contains("and 2 more warnings")
  expect run.screen.contains("✗ Admiral") and run.screen.contains("q quit")
}

test "the screen names a copy of the design that was kept, beside all else that it may have to say"
    with Fs, Disk, FileInfo, FileControl = FakeDisk.new() {
  run_as_written()
  io.make_folders("game")
  io.save("game/template.json", "oops")
  var run = start()
  run.depend_on(numbered(3))
  run.editor.design_file.save("game", run.design())
  run.editor.list_problem = "can't use cards.csv"
  run.press("\t\t\t\t\t<w")
  for text in [
    "Saved over another template.json, and kept a copy of it as template-001.json",
    "“Kind 2”",
    "✗ Admiral",
    "can't use cards.csv",
  ] {
    expect run.screen.contains(text)
  }
}

test "the print dialog gives a warning before the choices, and still prints" {
  var run = with_power_for_units()
  run.save_list(creatures)
  run.press("p")
  expect run.dialog_text().cut_text("a  all cards: 27 copies").0.contains(power_warning)
  expect run.screen.contains("2 cards don't fit")
  run.press("a")
  expect run.editor.print_request == :everything
}

test "the print dialog has every warning, however many there are and however many cards fail" {
  var run = after(each("----{to_rules}--", "", "{to_rules}{"K".repeat(30)}"))
  count = each(6, 60)
  run.depend_on(numbered(count))
  run.press("p")
  is_failing = not run.editor.app.survey.listed.is_empty()
  expect run.dialog_text().contains(if is_failing { "│ ✗ " } else { "Every card fits." })
  expect run.screen.contains("all cards: 27 copies")

  // A few warnings need no scrolling.
  var seen = run.dialog_text()
  run.press("\t")
  for _ in 6..count {
    run.press(down)
    seen.add(run.dialog_text())
  }

  expect numbered(count).all(value => seen.contains("“{value}”"))
}
