// A template.json that's replaced or removed while the game is open.
import io
import sim
import tasks
import /src/editor { Editor }
import /src/folder
import /src/main { run_beside, sample, write_list }
import /src/sync
import ./old_files { earlier_design }

with main

// Waits for the design to be saved, and then has the whole screen drawn again with Ctrl-L.
fn type_keys(keys: Str) {
  Stdin.after(1ms, keys)
  Stdin.after(900ms, "\x0c")
  _ = tasks.sleep(1s)
}

// Returns the design's file with another text on the back.
fn tides() -> List<u8> { io.read("game/template.json").replace("Playtest", "Tides") }

// Returns the name and contents of each file in the game's folder but the list and the design.
fn other_files() -> List<(Text, List<u8>)> {
  names = io.list_names("game").filter(name => name != "cards.csv" and name != "template.json")
  names.map(name => (name, io.read("game/{name}")))
}

test "a design that arrives while the game is open is copied before it's saved over" {
  write_list(sample)
  code = run_beside(1200ms, () => {
    type_keys("l")
    arrival = tides()
    io.save("game/template.json", arrival)
    type_keys("h")
    expect other_files() == [("template-001.json", arrival)]
    expect Stdout.out.contains("template-001.json")
    design = folder.read_design("game").design else panic("it was saved")
    expect design.back_text == "Playtest"
    expect design.frames[0].area.x == 4 and design.frames[0].area.y == 4

    type_keys("l")
    expect other_files().size == 1
    io.save("game/template.json", "oops")
    type_keys("h")
    expect other_files()
      == [("template-001.json", arrival), ("template-002.json", copy "oops".bytes)]
    expect Stdout.out.contains("template-002.json")
    type_keys("q")
  })

  expect code == 0
}

test "a design that arrives is left alone if nothing changes, and a missing one is saved again" {
  write_list(sample)
  first_code = run_beside(1200ms, () => {
    arrival = tides()
    io.save("game/template.json", arrival)
    type_keys("nq")
    expect io.read("game/template.json") == arrival and other_files().is_empty()
  })

  second_code = run_beside(1200ms, () => {
    io.remove("game/template.json")
    type_keys("q")
  })

  expect first_code == 0 and second_code == 0
  expect sync.open("game").app.design.back_text == "Tides" and other_files().is_empty()
}

test "a design that arrives just after a new game starts is left alone" {
  Stdin.after(2s, "q")
  _ = run_beside(100ms, () => io.save("game/template.json", earlier_design))
  expect Fs.files["game/template.json"] == earlier_design and other_files().is_empty()
}

test "a copy that's made as she quits is named on the terminal" {
  code = run_beside(1200ms, () => {
    io.save("game/template.json", "oops")
    type_keys("jq")
  })

  expect code == 0 and Stdout.out.ends_with("kept a copy of it as template-001.json\n")
}

type Arrival = another_design | reformatted | damaged | empty
type Event = move | undo | arrive(Arrival) | delete | fill_disk | free_disk

// Returns contents that the program has never saved.
fn contents_of(arrival: Arrival, number: Size, first_saved: [u8]) -> List<u8> {
  match arrival {
    :another_design => earlier_design.bytes.replace("Playtest", "Tides {number}")
    :reformatted => concat([first_saved, " ".repeat(number + 1)])
    :damaged => concat(["oops {number}", [0xff]])
    :empty => []
  }
}

test "what she puts in place of the design stays in the folder, unless she removes it herself" (
  events: List<Event>,
) {
  run_as_written()
  var editor = sync.open("game"), hers = List<List<u8>>()
  sync.save_design("game", edit editor)
  first_saved = io.read("game/template.json")
  for number, event in events {
    if event is :arrive(_) | :delete {
      hers.retain(contents => Fs.files.get("game/template.json") != contents)
    }

    match event {
      :move => editor.app.move_frame(0, 1)
      :undo => editor.app.undo()
      :arrive(arrival) => {
        contents = contents_of(arrival, number, first_saved)
        Fs.write_file("game/template.json", contents)
        hers.push(contents)
      }
      :delete => io.remove("game/template.json")
      :fill_disk => Fs.free_bytes = 0
      :free_disk => Fs.free_bytes = 1_000_000
    }

    sync.save_design("game", edit editor)
    expect hers.all(contents => Fs.files.values().has(contents))
  }
}

// Returns a game whose design has been moved, and whose file has been replaced with "oops".
fn replaced_and_moved() -> Editor {
  var editor = sync.open("game")
  sync.save_design("game", edit editor)
  io.save("game/template.json", "oops")
  editor.app.move_frame(0, 1)
  editor
}

test "if an arrival can't be copied, it's left alone and the design isn't saved until it can" {
  run_as_written()
  var editor = replaced_and_moved()
  Fs.denied = ["game/template-001.json"]
  for _ in 0..2 {
    sync.save_design("game", edit editor)
    expect editor.save_problem is some(problem) and problem.starts_with("can't save template.json")
    expect Fs.files["game/template.json"] == "oops" and editor.design_file.latest_copy is none
    editor.app.undo()
  }

  Fs.denied = []
  sync.save_design("game", edit editor)
  expect editor.save_problem is none and folder.read_design("game").design == editor.app.design
  expect other_files() == [("template-001.json", copy "oops".bytes)]
}

test "a save that keeps failing makes one copy of an arrival, and replaces no earlier one" {
  run_as_written()
  io.save("game/template-007.json", "earlier")
  var editor = replaced_and_moved()
  Fs.free_bytes = 100
  for _ in 0..3 { sync.save_design("game", edit editor) }
  expect editor.save_problem is not none and editor.design_file.latest_copy == "template-008.json"
  expect other_files()
    == [("template-007.json", copy "earlier".bytes), ("template-008.json", copy "oops".bytes)]
}

test "however the disk fails, a file that arrived is still there or has been copied" {
  var editor = replaced_and_moved()
  simulate(() => sync.save_design("game", edit editor))
  Disk.restart(Sim.below(3))
  expect ["template.json", "template-001.json"].any(name => Fs.files.get("game/{name}") == "oops")
}
