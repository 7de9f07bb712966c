// These tests run the real main on a fake terminal. Time is simulated, so waiting takes no time.
import codec
import sha256
import sim
import tasks
import ./history { Status }
import ./template { Sides }

with main

fn title_height() -> Int? {
  folder.read_design("game").design?.frames.first()?.area.height
}

test "q quits, and the terminal is put back" {
  // If the q were lost, the program would rightly keep running.
  run_as_written()
  Stdin.after(2s, "q")
  expect main() == 0 and Terminal.mode is :normal
  expect Stdout.out.contains("Ogre")
}

test "Ctrl-C isn't a success" {
  run_as_written()
  Stdin.after(1s, "\x03")
  expect main() == 130
}

test "after SIGTERM the terminal is put back, and the last change is saved" {
  run_as_written()  // If the signal were lost, the program would rightly keep running.
  Stdin.after(1100ms, "J")
  Signals.after(1200ms, :term)
  _ = main()
  expect Terminal.mode is :normal and Signals.exit_signal == :term
  expect title_height() == 8
}

test "it says so if there's no terminal" {
  Terminal.attached = false
  expect main() == 1 and Log.lines.any(line => line.contains("can't use the terminal"))
}

test "it says what's wrong with the card list" {
  run_as_written()
  write_list("title\nImp,2\n")
  expect main() == 1 and Log.lines.any(line => line.contains("row 2 has more cells"))
}

// Its title is Café, in Windows-1252.
fn windows_list() -> List<u8> { concat(["title\nCaf", [0xe9], "\n"]) }

test "a list that isn't UTF-8 is refused, and it says how to save it" {
  write_list(windows_list())
  expect run_with_keys("") == 1 and Log.lines.any(line => line.contains("CSV UTF-8"))
}

test "it says so on the screen too, if the list is saved that way later" {
  Stdin.after(4s, "pa")
  Stdin.after(6s, "\x03")
  _ = run_beside(2s, () => write_list(windows_list()))
  expect Stdout.out.contains("CSV UTF-8") and Stdout.out.contains("Nothing can be printed")
  expect pages_in("sheets-001.pdf") is none
}

test "a list that's missing gets no advice on how to save it" {
  _ = Fs.files.swap_remove("game/cards.csv")
  write_file("notes.txt", [])
  expect run_with_keys("") == 1 and Log.lines.any(line => line.contains("can't read cards.csv"))
  expect not Log.lines.any(line => line.contains("CSV UTF-8"))
}

test "the design is kept from one run to the next" {
  expect run_with_keys("JJq") == 0 and run_with_keys("Jq") == 0
  expect title_height() == 10
}

test "a smallest size is kept from one run to the next" {
  expect run_with_keys("<<q") == 0 and run_with_keys("<q") == 0
  expect folder.read_design("game").design?.frames.map(frame => frame.style.smallest) == [10, none]
}

test "the choice of faces only is kept from one run to the next" {
  expect run_after_setup("o", "uUq") == 0 and sync.open("game").app.design.sides is :faces_only
  expect run_after_setup("o", "q") == 0 and sync.open("game").app.design.sides is :faces_and_backs
}

test "a design whose smallest size is out of range is refused and left alone" {
  style = each(`{"points":9,"smallest":10}`, `{"points":9,"smallest":3}`)
  area = `{"x":0,"y":0,"width":9,"height":9}`
  saved = `{"frames":[{"column":"a","area":` + area + `,"style":` + style + `}]}`
  write_file("template.json", saved)
  expect run_with_keys("q") == 1 and Fs.files["game/template.json"] == saved
}

test "a design that can't be saved is printed at the end" {
  Fs.free_bytes = 0
  expect run_with_keys("Jq") == 1
  expect Stdout.out.contains("can't save template.json") and Stdout.out.contains(`"height":8`)
}

test "a design that's damaged or hangs off the card is refused and left alone" {
  saved = each("\{", `{"frames":[{"column":"a","area":{"x":60,"y":0,"width":9,"height":9}}]}`)
  write_file("template.json", saved)
  expect run_with_keys("q") == 1 and Fs.files["game/template.json"] == saved
}

test "a damaged note of what was printed is refused and left alone" {
  saved = each("", `{"cards":[{"name":"Imp"`, `{"cards":3}`)
  write_file("printed.json", saved)
  expect run_with_keys("pa\rq") == 1 and Fs.files["game/printed.json"] == saved
  expect Log.lines.any(line => line.contains("can't use printed.json"))
}

test "the screen follows the card list as it's saved, and outlasts a broken one" {
  Stdin.after(6s, "q")
  code = run_beside(2s, () => {
    write_list("title,rules\n\"Wyvern")
    _ = tasks.sleep(2s)
    write_list("title,rules\nWyvern,Fly.\n")
  })

  expect code == 0
  expect Stdout.out.contains("can't use cards.csv") and Stdout.out.contains("Wyvern")
}

test "a second copy can't open the same folder" {
  _lock = folder.lock("game")
  expect run_with_keys("q") == 1 and Log.lines.any(line => line.contains("another cardfit"))
}

test "--sample starts a new game, and never replaces a card list" {
  Env.arguments = ["--sample", "game"]
  expect run_with_keys("") == 1 and Fs.files["game/cards.csv"].contains("Ogre")
  Env.arguments = ["--sample", "new"]
  expect run_with_keys("q") == 0 and Stdout.out.contains("Mutiny")
}

test "printing saves a new PDF each time" {
  write_file("sheets-007.pdf", "earlier")
  expect run_with_keys("pa\rpa\rq") == 0 and Fs.files["game/sheets-007.pdf"] == "earlier"
  expect pages_in("sheets-008.pdf") == [3, 3] and pages_in("sheets-009.pdf") == [3, 3]
}

test "a list that changed after the dialog was drawn isn't printed" {
  var editor = sync.open("game")
  write_list(each("title\nWyvern\n", "\""))
  sync.print("game", edit editor, :everything)
  expect editor.dialog is some(:report(message)) and message.starts_with("Nothing was printed")
  expect pages_in("sheets-001.pdf") is none
}

test "a deck with no copies makes no PDF" {
  write_list("title,qty\nImp,0\n")
  expect run_with_keys("pa\rq") == 0 and pages_in("sheets-001.pdf") is none
}

test "only the cards that changed since the last printing are printed, in full" {
  expect run_with_keys("pc\rpc\rq") == 0
  expect pages_in("sheets-001.pdf") == [3, 3] and pages_in("sheets-002.pdf") is none
  write_list("title,quantity,rules\nOgre,1,Smash.\nImp,2,Draw two.\nTroll,4,Lurk.\n")
  expect run_with_keys("pc\rpc\rq") == 0 and Stdout.out.contains("* 2 changed")
  expect pages_in("sheets-002.pdf") == [6, 6] and pages_in("sheets-003.pdf") is none
  expect run_with_keys("pa\rq") == 0 and pages_in("sheets-003.pdf") == [7, 7]
}

test "a change to the design that's undone leaves nothing changed" {
  expect run_with_keys("pa\rjupc\rq") == 0 and pages_in("sheets-002.pdf") is none
  expect run_with_keys("jpc\rq") == 0 and pages_in("sheets-002.pdf") == [3, 3]
}

test "only the card whose type shrinks is changed, and printed again" {
  write_list(sample)
  expect run_with_keys("pa\r<<<q") == 0 and marks() == ["* Admiral of the Drowned Fleet"]
  expect run_with_keys("pc\rq") == 0 and pages_in("sheets-002.pdf") == [1, 1]
  expect sync.open("game").app.design.frames[0].style.smallest == 10 and marks() == []
}

// The program wrote these two files before type could shrink.
const earlier_design: Text = `{"card":{"width":63,"height":88},"frames":[{"column":"title","kind":"text","area":{"x":4,"y":4,"width":55,"height":7},"style":{"points":13,"weight":"bold","align":"left","anchor":"middle"},"is_outlined":false,"condition":"always"},{"column":"rules","kind":"text","area":{"x":4,"y":45,"width":55,"height":27},"style":{"points":9,"weight":"regular","align":"left","anchor":"top"},"is_outlined":true,"condition":"always"}],"back_text":"Playtest","paper":"a4","flip":"long_edge"}`
const earlier_history: Text = `{"cards":[{"name":"Imp","look":"512f5d89ff880df8b745881b7a2aedf209a03d63a4ad341210d9362bddb14b8f"},{"name":"Admiral of the Drowned Fleet","look":"05c8d38049f1cd9562528dd1681a8abcd9b80debf65b0a15e40b1be6260d40b0"}],"copies":{"512f5d89ff880df8b745881b7a2aedf209a03d63a4ad341210d9362bddb14b8f":2,"05c8d38049f1cd9562528dd1681a8abcd9b80debf65b0a15e40b1be6260d40b0":1}}`

test "a game that was printed before type could shrink has nothing that shrinks or is changed" {
  restore_earlier_game("Imp,2,Draw.")
  app = sync.open("game").app
  expect app.design.frames.map(frame => frame.style.can_shrink()) == [false, false]
  expect app.statuses() == [:unchanged, :unchanged] and app.survey.listed == [1]
}

test "a design that was saved before there was a choice prints faces and backs" {
  write_file("template.json", earlier_design)
  expect sync.open("game").app.design.sides is :faces_and_backs
}

test "with faces only, each choice in the print dialog gives a page for each sheet" {
  write_list(sample)
  expect run_after_setup("o", "pa\rq") == 0 and pages_in("sheets-001.pdf") == [9, 9, 9]

  edited = sample.replace("moon,1,", "moon,2,")
  write_list(edited)
  expect marks() == ["* Smuggler"]
  expect run_with_keys("pc\rq") == 0 and pages_in("sheets-002.pdf") == [3]

  write_list(edited.replace("Kraken,1", "Kraken,2"))
  expect run_with_keys("pm\rq") == 0 and pages_in("sheets-003.pdf") == [2]
}

test "the message after printing says which sides of the paper to print on" {
  (sides, advice) = each(
    (Sides.faces_and_backs, "both sides of A4 paper, flipped on the long edge."),
    (Sides.faces_only, "one side of A4 paper."),
  )
  var editor = sync.open("game")
  editor.app.revise((edit design) => design.sides = sides)
  sync.print("game", edit editor, :everything)
  expect editor.dialog
    == :report("sheets-001.pdf has 3 copies on 1 sheet.\nPrint it at actual size on {advice}")
}

test "with backs, the sample's PDF is the one that was made before there was a choice" {
  write_list(sample)
  expect run_after_setup(each("", "oo"), "pa\rq") == 0
  expect codec.hex(sha256.sha256(Fs.files["game/sheets-001.pdf"]))
    == "83607fb925232094407b7b4fd01027fd93ff83d23cdab7d602dfbe9f1f7b6355"
}

test "text in a column with no name stops no printing, and alters no ink" {
  list = "title,quantity,rules,\nScout,1,Draw two, then discard one\nGuard,2,Block,\n"
  write_list(list)
  expect run_with_keys("pa\rq") == 0
  expect codec.hex(sha256.sha256(Fs.files["game/sheets-001.pdf"]))
    == "633e511c7a522be39635062881d93aef76c13fc75796bf7a67a05e920174a818"
}

test "with faces only, a card that was printed is changed by its face and not by its back" {
  write_list(sample)
  expect run_after_setup(each("", "o"), "pa\rq") == 0
  write_list(sample.replace("moon,1,", "moon,2,").replace("sun,,Event", "sun,,Calm"))
  var editor = sync.open("game")
  editor.app.revise((edit design) => (design.sides, design.back_text) = (:faces_only, "Tides"))
  sync.save_design("game", edit editor)
  expect marks() == ["* Smuggler"]
}

test "cards that were printed without backs are changed once she wants backs" {
  expect run_after_setup("o", "pa\rq") == 0 and marks() == []
  expect run_after_setup("o", "q") == 0 and marks() == ["* Imp", "* Ogre"]
  expect run_with_keys("pc\rq") == 0 and pages_in("sheets-002.pdf") == [3, 3]
  expect marks() == []
}

test "a printing of faces neither forgets the other cards' backs nor notes one that was edited" {
  write_list(sample)
  expect run_with_keys("pa\rq") == 0
  write_list(sample.replace("moon,1,", "moon,2,").replace("sun,,Event", "sun,,Calm"))
  expect run_after_setup("o", "pc\rq") == 0 and pages_in("sheets-002.pdf") == [3]
  expect run_after_setup("o", "q") == 0 and marks() == ["* Smuggler", "* Dead Calm"]
}

const gold_and_spare_row: Text = "title,quantity,notes\nGold,1,base\nGold,0,expansion\n"

test "a card that was last printed without its back is changed, though a row like it has no copies" {
  (quantity, key) = each((2, "m"), (1, "a"))
  write_list(gold_and_spare_row)
  expect run_with_keys("pa\rq") == 0
  write_list(gold_and_spare_row.replace("Gold,1", "Gold,{quantity}"))
  expect run_after_setup("o", "p{key}\rq") == 0 and pages_in("sheets-002.pdf") == [quantity]
  expect run_after_setup("o", "q") == 0 and marks() == ["* Gold", "* Gold"]
  expect run_with_keys("pc\rq") == 0 and pages_in("sheets-003.pdf") == [quantity, quantity]
  expect marks() == []
}

// The program wrote this after printing Gold with its back and then without, before it had
// `backless`.
const gold_history: Text = `{"cards":[{"name":"Gold","look":"1af496a6faec0055fcc855659d4c1ffad5be8e00025121501c1605274bcac6c9"},{"name":"Gold","look":"96a17a7618d6824eba92df145d3b0c8e30a0989bc04698ff748118b1b36a1d8f"}],"copies":{"1af496a6faec0055fcc855659d4c1ffad5be8e00025121501c1605274bcac6c9":1,"96a17a7618d6824eba92df145d3b0c8e30a0989bc04698ff748118b1b36a1d8f":1},"faces":{"cards":[{"name":"Gold","look":"1af496a6faec0055fcc855659d4c1ffad5be8e00025121501c1605274bcac6c9"},{"name":"Gold","look":"1af496a6faec0055fcc855659d4c1ffad5be8e00025121501c1605274bcac6c9"}],"copies":{"1af496a6faec0055fcc855659d4c1ffad5be8e00025121501c1605274bcac6c9":1}}}`

test "so is one that an earlier version printed without its back" {
  write_list(gold_and_spare_row)
  write_file("printed.json", gold_history)
  expect marks() == ["* Gold", "* Gold"]
  expect run_with_keys("pc\rq") == 0 and marks() == []
}

test "a game that was only printed without backs isn't said to be unprinted once she wants them" {
  expect run_after_setup("o", "pa\rq") == 0 and run_after_setup("o", "q") == 0
  Stdout.out.clear()
  expect run_with_keys("q") == 0 and Stdout.out.contains("* 2 changed")
}

const one_age: Text = "name,title,quantity,back\ng1,Gold,3,Age I\n"
const two_ages: Text = "name,title,quantity,back\ng1,Gold,3,Age II\ng2,Gold,3,Age I\n"

test "choosing faces only marks no card of a deck that's all printed" {
  write_list(one_age)
  expect run_with_keys("pa\rq") == 0
  write_list(two_ages)
  expect run_with_keys("pc\rq") == 0 and pages_in("sheets-002.pdf") == [3, 3]
  expect run_after_setup("o", "q") == 0 and marks() == []
  expect run_with_keys("pc\rq") == 0 and pages_in("sheets-003.pdf") is none
  expect run_after_setup("o", "q") == 0 and marks() == []

  // Both are noted by their faces now, so editing a back doesn't mark them either.
  write_list(two_ages.replace("Age", "Era"))
  expect run_after_setup("o", "q") == 0 and marks() == []
}

test "nor does it change a card that took over another's copies before the rest are printed" {
  write_list(one_age)
  expect run_with_keys("pa\rq") == 0
  write_list(two_ages)
  expect marks() == ["* g1"]

  // She has three of the six faces.
  expect run_after_setup("o", "q") == 0 and marks() == ["+ g1", "+ g2"]
}

// The program wrote this for the two ages, when it left g2 out of the faces.
const ages_history: Text = `{"cards":[{"name":"g1","look":"a39d707b9d6636ceda84c963c4dd64ca98f8af6e7b576c38a08fec872796d920"},{"name":"g2","look":"96183ce248f0de5f4e8fe3af5567007c1deeabd4771106fd9042eaec39692513"}],"copies":{"a39d707b9d6636ceda84c963c4dd64ca98f8af6e7b576c38a08fec872796d920":3,"96183ce248f0de5f4e8fe3af5567007c1deeabd4771106fd9042eaec39692513":3},"faces":{"cards":[{"name":"g1","look":"1af496a6faec0055fcc855659d4c1ffad5be8e00025121501c1605274bcac6c9"}],"copies":{"1af496a6faec0055fcc855659d4c1ffad5be8e00025121501c1605274bcac6c9":3}}}`

test "nor one in a game that was printed by the first version with faces only" {
  write_list(two_ages)
  write_file("printed.json", ages_history)
  expect run_after_setup("o", "q") == 0 and marks() == []
}

// `imp` is the list's first row, which was "Imp,2,Draw." when it was printed.
fn restore_earlier_game(imp: Str) {
  write_list("title,quantity,rules\n{imp}\nAdmiral of the Drowned Fleet,1,Smash.\n")
  write_file("template.json", earlier_design)
  write_file("printed.json", earlier_history)
}

test "the faces of a game that was printed before there was a choice count as printed" {
  (imp, status) = each(
    ("Imp,2,Draw.", Status.unchanged),
    ("Imp,3,Draw.", Status.short),
    ("Imp,2,Draw two.", Status.changed),
  )
  restore_earlier_game(imp)
  var app = sync.open("game").app
  app.revise((edit design) => (design.sides, design.back_text) = (:faces_only, "Tides"))
  expect app.statuses() == [status, :unchanged] and Fs.files["game/printed.json"] == earlier_history
}

test "its next printing notes them, so they outlast an edit to the backs between runs" {
  restore_earlier_game("Imp,2,Draw two.")
  expect run_after_setup("o", "pc\rq") == 0 and pages_in("sheets-001.pdf") == [2]
  expect run_after_setup("b!\r", "q") == 0 and marks() == []
  expect sync.open("game").app.design.back_text == "Playtest!"
}

// The program wrote these two files when it printed B and C without their power.
const sea_design: Text = `{"card":{"width":63,"height":88},"frames":[{"column":"title","kind":"text","area":{"x":4,"y":4,"width":55,"height":7},"style":{"points":13,"weight":"bold","align":"left","anchor":"middle"},"is_outlined":false,"condition":"always"},{"column":"type","kind":"text","area":{"x":39,"y":12,"width":20,"height":7},"style":{"points":9,"weight":"regular","align":"right","anchor":"middle"},"is_outlined":false,"condition":"always"},{"column":"power","kind":"text","area":{"x":47,"y":75,"width":12,"height":9},"style":{"points":14,"weight":"bold","align":"center","anchor":"middle"},"is_outlined":true,"condition":{"equals":["type","Sea Unit"]}}],"back_text":"Playtest","paper":"a4","flip":"long_edge","sides":"faces_and_backs"}`
const sea_history: Text = `{"cards":[{"name":"A","look":"3e8a81fa36ee090d395217efcee866692a00de468805fac3ccd499b94723c0d7"},{"name":"B","look":"741505db616d999d68b2879231d7c7027f642ffe59fcd8da8e8804a71cc31400"},{"name":"C","look":"5ab113eca3707a4dd70f90ddfde5bcb26ad9df8c597f3e9314211673115907a6"},{"name":"D","look":"9a5b54ec456b6290cb93672fc454a22ec0ed804b75138c5113d66b9954cae131"}],"copies":{"3e8a81fa36ee090d395217efcee866692a00de468805fac3ccd499b94723c0d7":1,"741505db616d999d68b2879231d7c7027f642ffe59fcd8da8e8804a71cc31400":1,"5ab113eca3707a4dd70f90ddfde5bcb26ad9df8c597f3e9314211673115907a6":1,"9a5b54ec456b6290cb93672fc454a22ec0ed804b75138c5113d66b9954cae131":1},"faces":{"cards":[{"name":"A","look":"94b9ff0eed3fb5b7d2574afc6bda8f4f337c4ade36a72eaff666998cd0c8d456"},{"name":"B","look":"e0b5b92202150405c2607d82379d15ed19ff0c5d9db0bce073712e46b7d8a148"},{"name":"C","look":"27380e63157d91f5f88ef706960b5c46e26143099d0cef5e51d7f042ecb7c90a"},{"name":"D","look":"e78786810067d222abde029e73ac8f9084cca193f742a41c87f879d0ac443515"}],"copies":{"94b9ff0eed3fb5b7d2574afc6bda8f4f337c4ade36a72eaff666998cd0c8d456":1,"e0b5b92202150405c2607d82379d15ed19ff0c5d9db0bce073712e46b7d8a148":1,"27380e63157d91f5f88ef706960b5c46e26143099d0cef5e51d7f042ecb7c90a":1,"e78786810067d222abde029e73ac8f9084cca193f742a41c87f879d0ac443515":1}}}`

test "the cards that were printed without a frame because of their spaces are changed" {
  rows = "A,1,Sea Unit,7\nB,1,Sea  Unit,7\nC,1,Sea\u{a0}Unit,7\nD,1,SeaUnit,7\n"
  write_list("title,quantity,type,power\n{rows}")
  write_file("template.json", sea_design)
  write_file("printed.json", sea_history)
  expect marks() == ["* B", "* C"]
}

test "a card with more copies isn't changed, but can be added to the printing" {
  expect run_with_keys("pa\rq") == 0
  write_list(imp_and_ogre.replace("Imp,2", "Imp,5"))
  expect run_with_keys("pc\rq") == 0 and pages_in("sheets-002.pdf") is none
  expect Stdout.out.contains("+ 1 with more copies")
  expect run_with_keys("pm\rq") == 0 and pages_in("sheets-002.pdf") == [5, 5]
}

test "cards stay changed if their sheets can't be saved" {
  var editor = sync.open("game")
  Fs.free_bytes = 10_000
  sync.print("game", edit editor, :changed)
  expect editor.dialog is some(:report(message)) and message.contains("can't save the sheets")
  expect editor.app.statuses() == [:changed, :changed] and not Fs.files.has("game/printed.json")
}

test "cards stay changed, and she's told so, if their sheets are saved but can't be noted" {
  var editor = sync.open("game")
  io.make_folders("game/printed.json")
  sync.print("game", edit editor, :changed)
  expect editor.dialog is some(:report(message)) and message.contains("may still count as changed")
  expect pages_in("sheets-001.pdf") == [3, 3] and editor.app.statuses() == [:changed, :changed]
}

test "however the disk fails, her files are kept and a changed card is printed or stays changed" {
  var editor = sync.open("game")
  sync.print("game", edit editor, :everything)
  write_list(imp_and_ogre.replace("Draw.", "Draw two."))
  sync.reload_list("game", edit editor)
  (list, earlier) = (copy Fs.files["game/cards.csv"], copy Fs.files["game/sheets-001.pdf"])
  simulate(() => sync.print("game", edit editor, :changed))
  Disk.restart(Sim.below(3))

  expect Fs.files["game/cards.csv"] == list and Fs.files["game/sheets-001.pdf"] == earlier
  is_saved = Fs.files.get("game/sheets-002.pdf") is some(pdf) and pdf.ends_with("%%EOF\n")
  for statuses in [editor.app.statuses(), sync.open("game").app.statuses()] {
    expect statuses == [:changed, :unchanged] or (statuses == [:unchanged, :unchanged] and is_saved)
  }
}

test "after a power cut, cards count as printed only if their whole PDF is there" {
  run_as_written()
  var editor = sync.open("game")
  Disk.power_loss_after = each(0..14)
  sync.print("game", edit editor, :changed)
  Disk.restart(each(0..3))
  statuses = sync.open("game").app.statuses()
  is_saved = Fs.files.get("game/sheets-001.pdf") is some(pdf) and pdf.ends_with("%%EOF\n")
  expect statuses == [:changed, :changed] or (statuses == [:unchanged, :unchanged] and is_saved)
}

// Waits for the design to be saved, and then has the whole screen drawn again with Ctrl-L.
fn type_keys(keys: Str) {
  Stdin.after(1ms, keys)
  Stdin.after(900ms, "\x0c")
  _ = tasks.sleep(1s)
}

// Returns the design's file with another text on the back.
fn tides() -> List<u8> { io.read("game/template.json").replace("Playtest", "Tides") }

// Returns the name and contents of each file in the game's folder but the list and the design.
fn other_files() -> List<(Text, List<u8>)> {
  names = io.list_names("game").filter(name => name != "cards.csv" and name != "template.json")
  names.map(name => (name, io.read("game/{name}")))
}

test "a design that arrives while the game is open is copied before it's saved over" {
  write_list(sample)
  code = run_beside(1200ms, () => {
    type_keys("l")
    arrival = tides()
    io.save("game/template.json", arrival)
    type_keys("h")
    expect other_files() == [("template-001.json", arrival)]
    expect Stdout.out.contains("template-001.json")
    design = folder.read_design("game").design else panic("it was saved")
    expect design.back_text == "Playtest"
    expect design.frames[0].area.x == 4 and design.frames[0].area.y == 4

    type_keys("l")
    expect other_files().size == 1
    io.save("game/template.json", "oops")
    type_keys("h")
    expect other_files()
      == [("template-001.json", arrival), ("template-002.json", copy "oops".bytes)]
    expect Stdout.out.contains("template-002.json")
    type_keys("q")
  })

  expect code == 0
}

test "a design that arrives is left alone if nothing changes, and a missing one is saved again" {
  write_list(sample)
  first_code = run_beside(1200ms, () => {
    arrival = tides()
    io.save("game/template.json", arrival)
    type_keys("nq")
    expect io.read("game/template.json") == arrival and other_files().is_empty()
  })

  second_code = run_beside(1200ms, () => {
    io.remove("game/template.json")
    type_keys("q")
  })

  expect first_code == 0 and second_code == 0
  expect sync.open("game").app.design.back_text == "Tides" and other_files().is_empty()
}

type Arrival = another_design | reformatted | damaged | empty
type Event = move | undo | arrive(Arrival) | delete | fill_disk | free_disk

// Returns contents that the program has never saved.
fn contents_of(arrival: Arrival, number: Size, first_saved: [u8]) -> List<u8> {
  match arrival {
    :another_design => earlier_design.bytes.replace("Playtest", "Tides {number}")
    :reformatted => concat([first_saved, " ".repeat(number + 1)])
    :damaged => concat(["oops {number}", [0xff]])
    :empty => []
  }
}

test "what she puts in place of the design stays in the folder, unless she removes it herself" (
  events: List<Event>,
) {
  run_as_written()
  var editor = sync.open("game"), hers = List<List<u8>>()
  sync.save_design("game", edit editor)
  first_saved = io.read("game/template.json")
  for number, event in events {
    if event is :arrive(_) | :delete {
      hers.retain(contents => Fs.files.get("game/template.json") != contents)
    }

    match event {
      :move => editor.app.move_frame(0, 1)
      :undo => editor.app.undo()
      :arrive(arrival) => {
        contents = contents_of(arrival, number, first_saved)
        Fs.write_file("game/template.json", contents)
        hers.push(contents)
      }
      :delete => io.remove("game/template.json")
      :fill_disk => Fs.free_bytes = 0
      :free_disk => Fs.free_bytes = 1_000_000
    }

    sync.save_design("game", edit editor)
    expect hers.all(contents => Fs.files.values().has(contents))
  }
}

// Returns a game whose design has been moved, and whose file has been replaced with "oops".
fn replaced_and_moved() -> Editor {
  var editor = sync.open("game")
  sync.save_design("game", edit editor)
  io.save("game/template.json", "oops")
  editor.app.move_frame(0, 1)
  editor
}

test "if the copy can't be made, the file is left alone and the design isn't saved until it can" {
  run_as_written()
  var editor = replaced_and_moved()
  Fs.denied = ["game/template-001.json"]
  for _ in 0..2 {
    sync.save_design("game", edit editor)
    expect editor.save_problem is some(problem) and problem.starts_with("can't save template.json")
    expect Fs.files["game/template.json"] == "oops" and editor.design_file.latest_copy is none
    editor.app.undo()
  }

  Fs.denied = []
  sync.save_design("game", edit editor)
  expect editor.save_problem is none and folder.read_design("game").design == editor.app.design
  expect other_files() == [("template-001.json", copy "oops".bytes)]
}

test "a save that keeps failing makes one copy, and replaces no earlier one" {
  run_as_written()
  io.save("game/template-007.json", "earlier")
  var editor = replaced_and_moved()
  Fs.free_bytes = 100
  for _ in 0..3 { sync.save_design("game", edit editor) }
  expect editor.save_problem is not none and editor.design_file.latest_copy == "template-008.json"
  expect other_files()
    == [("template-007.json", copy "earlier".bytes), ("template-008.json", copy "oops".bytes)]
}

test "however the disk fails, a file that arrived is still there or has been copied" {
  var editor = replaced_and_moved()
  simulate(() => sync.save_design("game", edit editor))
  Disk.restart(Sim.below(3))
  expect ["template.json", "template-001.json"].any(name => Fs.files.get("game/{name}") == "oops")
}

test "a copy that's made as she quits is named on the terminal" {
  code = run_beside(1200ms, () => {
    io.save("game/template.json", "oops")
    type_keys("jq")
  })

  expect code == 0 and Stdout.out.ends_with("kept a copy of it as template-001.json\n")
}

test "a design that arrives just after a new game starts is left alone too" {
  Stdin.after(2s, "q")
  _ = run_beside(100ms, () => io.save("game/template.json", earlier_design))
  expect Fs.files["game/template.json"] == earlier_design and other_files().is_empty()
}

test "with no quantity column each card prints once, and the print dialog says so" {
  write_list("title,rules,\nImp,Draw,\n,Block,note\n")
  Stdin.after(2s, "a\rq")
  expect run_with_keys("p\x0c") == 0 and pages_in("sheets-001.pdf") == [2, 2]
  expect Stdout.out.contains("The list has no quantity column, so each card prints once.")
}

test "with faces only, a card that took over another's copies is changed once its back is edited" {
  write_list(one_age)
  expect run_with_keys("pa\rq") == 0
  write_list(two_ages)
  expect run_after_setup("o", "q") == 0 and marks() == ["+ g1", "+ g2"]
  write_list(two_ages.replace("Age I\n", "Age III\n"))
  expect marks() == ["* g2"]
  expect run_with_keys("pc\rq") == 0 and pages_in("sheets-002.pdf") == [3]
  expect marks() == []
}

test "a card that was last printed without its back still needs it once it's renamed" {
  write_list("name,title,quantity\ng1,Gold,2\n")
  expect run_with_keys("pa\rq") == 0 and run_after_setup("o", "pa\rq") == 0
  expect run_after_setup("o", "q") == 0
  write_list("name,title,quantity\ng3,Gold,2\n")
  expect marks() == ["* g3"]
  expect run_after_setup("o", "q") == 0 and marks() == []
  expect run_after_setup("o", "pc\rq") == 0 and pages_in("sheets-003.pdf") == [2, 2]
  expect marks() == []
}
