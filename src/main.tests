// Starting and stopping, and what's kept from one run to the next. The other tests of the whole
// program are in main_tests/, and main.fakes has what they all share.

with main

test "q quits, and the terminal is put back" {
  // If the q were lost, the program would rightly keep running.
  run_as_written()
  Stdin.after(2s, "q")
  expect main() == 0 and Terminal.mode is :normal
  expect Stdout.out.contains("Ogre")
}

test "Ctrl-C isn't a success" {
  run_as_written()
  Stdin.after(1s, "\x03")
  expect main() == 130
}

fn title_height() -> Int? {
  folder.read_design("game").design?.frames.first()?.area.height
}

test "after SIGTERM the terminal is put back, and the last change is saved" {
  run_as_written()  // If the signal were lost, the program would rightly keep running.
  Stdin.after(1100ms, "J")
  Signals.after(1200ms, :term)
  _ = main()
  expect Terminal.mode is :normal and Signals.exit_signal == :term
  expect title_height() == 8
}

test "the program says so if there's no terminal" {
  Terminal.attached = false
  expect main() == 1 and Log.lines.any(line => line.contains("can't use the terminal"))
}

test "a second copy can't open the same folder" {
  _lock = folder.lock("game")
  expect run_with_keys("q") == 1 and Log.lines.any(line => line.contains("another cardfit"))
}

test "--sample starts a new game, and never replaces a card list" {
  Env.arguments = ["--sample", "game"]
  expect run_with_keys("") == 1 and Fs.files["game/cards.csv"].contains("Ogre")
  Env.arguments = ["--sample", "new"]
  expect run_with_keys("q") == 0 and Stdout.out.contains("Mutiny")
}

test "the design is kept from one run to the next" {
  expect run_with_keys("JJq") == 0 and run_with_keys("Jq") == 0
  expect title_height() == 10
}

test "a smallest size is kept from one run to the next" {
  expect run_with_keys("<<q") == 0 and run_with_keys("<q") == 0
  expect folder.read_design("game").design?.frames.map(frame => frame.style.smallest) == [10, none]
}

test "the choice of faces only is kept from one run to the next" {
  expect run_after_setup("o", "uUq") == 0 and sync.open("game").app.design.sides is :faces_only
  expect run_after_setup("o", "q") == 0 and sync.open("game").app.design.sides is :faces_and_backs
}

test "a design that's damaged or hangs off the card is refused and left alone" {
  saved = each("\{", `{"frames":[{"column":"a","area":{"x":60,"y":0,"width":9,"height":9}}]}`)
  write_file("template.json", saved)
  expect run_with_keys("q") == 1 and Fs.files["game/template.json"] == saved
}

test "a design whose smallest size is out of range is refused and left alone" {
  style = each(`{"points":9,"smallest":10}`, `{"points":9,"smallest":3}`)
  area = `{"x":0,"y":0,"width":9,"height":9}`
  saved = `{"frames":[{"column":"a","area":` + area + `,"style":` + style + `}]}`
  write_file("template.json", saved)
  expect run_with_keys("q") == 1 and Fs.files["game/template.json"] == saved
}

test "a design that can't be saved is printed at the end" {
  Fs.free_bytes = 0
  expect run_with_keys("Jq") == 1
  expect Stdout.out.contains("can't save template.json") and Stdout.out.contains(`"height":8`)
}

test "a damaged note of what was printed is refused and left alone" {
  saved = each("", `{"cards":[{"name":"Imp"`, `{"cards":3}`)
  write_file("printed.json", saved)
  expect run_with_keys("pa\rq") == 1 and Fs.files["game/printed.json"] == saved
  expect Log.lines.any(line => line.contains("can't use printed.json"))
}
