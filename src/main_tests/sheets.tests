// Which PDFs a printing saves, and what's left if the disk fails.
import codec
import io
import sha256
import sim
import /src/editor
import /src/main {
  imp_and_ogre, marks, pages_in, run_after_setup, run_with_keys, sample, write_file, write_list,
}
import /src/paper { Sides }
import /src/sync

with main

test "printing saves a new PDF each time" {
  write_file("sheets-007.pdf", "earlier")
  expect run_with_keys("pa\rpa\rq") == 0 and Fs.files["game/sheets-007.pdf"] == "earlier"
  expect pages_in("sheets-008.pdf") == [3, 3] and pages_in("sheets-009.pdf") == [3, 3]
}

test "a list that changed after the dialog was drawn isn't printed" {
  var editor = sync.open("game")
  write_list(each("title\nWyvern\n", "\""))
  sync.print("game", edit editor, :everything)
  expect editor.dialog is some(:report(message)) and message.starts_with("Nothing was printed")
  expect pages_in("sheets-001.pdf") is none
}

test "a deck with no copies makes no PDF" {
  write_list("title,qty\nImp,0\n")
  expect run_with_keys("pa\rq") == 0 and pages_in("sheets-001.pdf") is none
}

test "with no quantity column each card prints once, and the print dialog says so" {
  write_list("title,rules,\nImp,Draw,\n,Block,note\n")
  Stdin.after(2s, "a\rq")
  expect run_with_keys("p\x0c") == 0 and pages_in("sheets-001.pdf") == [2, 2]
  expect Stdout.out.contains("The list has no quantity column, so each card prints once.")
}

test "only the cards that changed since the last printing are printed, in full" {
  expect run_with_keys("pc\rpc\rq") == 0
  expect pages_in("sheets-001.pdf") == [3, 3] and pages_in("sheets-002.pdf") is none
  write_list("title,quantity,rules\nOgre,1,Smash.\nImp,2,Draw two.\nTroll,4,Lurk.\n")
  expect run_with_keys("pc\rpc\rq") == 0 and Stdout.out.contains("* 2 changed")
  expect pages_in("sheets-002.pdf") == [6, 6] and pages_in("sheets-003.pdf") is none
  expect run_with_keys("pa\rq") == 0 and pages_in("sheets-003.pdf") == [7, 7]
}

test "with faces only, each choice in the print dialog gives a page for each sheet" {
  write_list(sample)
  expect run_after_setup("o", "pa\rq") == 0 and pages_in("sheets-001.pdf") == [9, 9, 9]

  edited = sample.replace("moon,1,", "moon,2,")
  write_list(edited)
  expect marks() == ["* Smuggler"]
  expect run_with_keys("pc\rq") == 0 and pages_in("sheets-002.pdf") == [3]

  write_list(edited.replace("Kraken,1", "Kraken,2"))
  expect run_with_keys("pm\rq") == 0 and pages_in("sheets-003.pdf") == [2]
}

test "the message after printing says which sides of the paper to print on" {
  (sides, advice) = each(
    (Sides.faces_and_backs, "both sides of A4 paper, flipped on the long edge."),
    (Sides.faces_only, "one side of A4 paper."),
  )
  var editor = sync.open("game")
  editor.app.revise((edit design) => design.sides = sides)
  sync.print("game", edit editor, :everything)
  expect editor.dialog
    == :report("sheets-001.pdf has 3 copies on 1 sheet.\nPrint it at actual size on {advice}")
}

test "with backs, the sample's PDF is the one that was made before faces only" {
  write_list(sample)
  expect run_after_setup(each("", "oo"), "pa\rq") == 0
  expect codec.hex(sha256.sha256(Fs.files["game/sheets-001.pdf"]))
    == "83607fb925232094407b7b4fd01027fd93ff83d23cdab7d602dfbe9f1f7b6355"
}

test "text in a column with no name stops no printing, and alters no ink" {
  list = "title,quantity,rules,\nScout,1,Draw two, then discard one\nGuard,2,Block,\n"
  write_list(list)
  expect run_with_keys("pa\rq") == 0
  expect codec.hex(sha256.sha256(Fs.files["game/sheets-001.pdf"]))
    == "633e511c7a522be39635062881d93aef76c13fc75796bf7a67a05e920174a818"
}

test "cards stay changed if their sheets can't be saved" {
  var editor = sync.open("game")
  Fs.free_bytes = 10_000
  sync.print("game", edit editor, :changed)
  expect editor.dialog is some(:report(message)) and message.contains("can't save the sheets")
  expect editor.app.statuses() == [:changed, :changed] and not Fs.files.has("game/printed.json")
}

test "cards stay changed, and she's told so, if their sheets are saved but can't be noted" {
  var editor = sync.open("game")
  io.make_folders("game/printed.json")
  sync.print("game", edit editor, :changed)
  expect editor.dialog is some(:report(message)) and message.contains("may still count as changed")
  expect pages_in("sheets-001.pdf") == [3, 3] and editor.app.statuses() == [:changed, :changed]
}

test "however the disk fails, her files are kept and a changed card is printed or stays changed" {
  var editor = sync.open("game")
  sync.print("game", edit editor, :everything)
  write_list(imp_and_ogre.replace("Draw.", "Draw two."))
  sync.reload_list("game", edit editor)
  (list, earlier) = (copy Fs.files["game/cards.csv"], copy Fs.files["game/sheets-001.pdf"])
  simulate(() => sync.print("game", edit editor, :changed))
  Disk.restart(Sim.below(3))

  expect Fs.files["game/cards.csv"] == list and Fs.files["game/sheets-001.pdf"] == earlier
  is_saved = Fs.files.get("game/sheets-002.pdf") is some(pdf) and pdf.ends_with("%%EOF\n")
  for statuses in [editor.app.statuses(), sync.open("game").app.statuses()] {
    expect statuses == [:changed, :unchanged] or (statuses == [:unchanged, :unchanged] and is_saved)
  }
}

test "after a power cut, cards count as printed only if their whole PDF is there" {
  run_as_written()
  var editor = sync.open("game")
  Disk.power_loss_after = each(0..14)
  sync.print("game", edit editor, :changed)
  Disk.restart(each(0..3))
  statuses = sync.open("game").app.statuses()
  is_saved = Fs.files.get("game/sheets-001.pdf") is some(pdf) and pdf.ends_with("%%EOF\n")
  expect statuses == [:changed, :changed] or (statuses == [:unchanged, :unchanged] and is_saved)
}
