// Reading the card list, at the start and each time that it's saved.
import tasks
import /src/main { pages_in, run_beside, run_with_keys, write_file, write_list }

with main

test "a list that can't be used stops the program, which says what's wrong with it" {
  run_as_written()
  write_list("title\nImp,2\n")
  expect main.main() == 1 and Log.lines.any(line => line.contains("row 2 has more cells"))
}

test "a list that's missing gets no advice on how to save it" {
  _ = Fs.files.swap_remove("game/cards.csv")
  write_file("notes.txt", [])
  expect run_with_keys("") == 1 and Log.lines.any(line => line.contains("can't read cards.csv"))
  expect not Log.lines.any(line => line.contains("CSV UTF-8"))
}

test "the screen follows the card list as it's saved, and outlasts a broken one" {
  Stdin.after(6s, "q")
  code = run_beside(2s, () => {
    write_list("title,rules\n\"Wyvern")
    _ = tasks.sleep(2s)
    write_list("title,rules\nWyvern,Fly.\n")
  })

  expect code == 0
  expect Stdout.out.contains("can't use cards.csv") and Stdout.out.contains("Wyvern")
}

// Its title is Café, in Windows-1252.
fn windows_list() -> List<u8> { concat(["title\nCaf", [0xe9], "\n"]) }

test "a list that isn't UTF-8 is refused, with advice on how to save it" {
  write_list(windows_list())
  expect run_with_keys("") == 1 and Log.lines.any(line => line.contains("CSV UTF-8"))
}

test "a list that stops being UTF-8 while the game is open gets advice on the screen" {
  Stdin.after(4s, "pa")
  Stdin.after(6s, "\x03")
  _ = run_beside(2s, () => write_list(windows_list()))
  expect Stdout.out.contains("CSV UTF-8") and Stdout.out.contains("Nothing can be printed")
  expect pages_in("sheets-001.pdf") is none
}
