// Which cards are marked as changed or short, from one printing to the next.
import /src/editor
import /src/main {
  imp_and_ogre, marks, pages_in, run_after_setup, run_with_keys, sample, write_list,
}
import /src/sync

with main

test "a change to the design that's undone leaves nothing changed" {
  expect run_with_keys("pa\rjupc\rq") == 0 and pages_in("sheets-002.pdf") is none
  expect run_with_keys("jpc\rq") == 0 and pages_in("sheets-002.pdf") == [3, 3]
}

test "only the card whose type shrinks is changed, and printed again" {
  write_list(sample)
  expect run_with_keys("pa\r<<<q") == 0 and marks() == ["* Admiral of the Drowned Fleet"]
  expect run_with_keys("pc\rq") == 0 and pages_in("sheets-002.pdf") == [1, 1]
  expect sync.open("game").app.design.frames[0].style.smallest == 10 and marks() == []
}

test "a card with more copies isn't changed, but can be added to the printing" {
  expect run_with_keys("pa\rq") == 0
  write_list(imp_and_ogre.replace("Imp,2", "Imp,5"))
  expect run_with_keys("pc\rq") == 0 and pages_in("sheets-002.pdf") is none
  expect Stdout.out.contains("+ 1 with more copies")
  expect run_with_keys("pm\rq") == 0 and pages_in("sheets-002.pdf") == [5, 5]
}

test "with faces only, a card that was printed is changed by its face and not by its back" {
  write_list(sample)
  expect run_after_setup(each("", "o"), "pa\rq") == 0
  write_list(sample.replace("moon,1,", "moon,2,").replace("sun,,Event", "sun,,Calm"))
  var editor = sync.open("game")
  editor.app.revise((edit design) => (design.sides, design.back_text) = (:faces_only, "Tides"))
  sync.save_design("game", edit editor)
  expect marks() == ["* Smuggler"]
}

test "cards that were printed without backs are changed once she wants backs" {
  expect run_after_setup("o", "pa\rq") == 0 and marks() == []
  expect run_after_setup("o", "q") == 0 and marks() == ["* Imp", "* Ogre"]
  expect run_with_keys("pc\rq") == 0 and pages_in("sheets-002.pdf") == [3, 3]
  expect marks() == []
}

test "a printing of faces neither forgets the other cards' backs nor notes one that was edited" {
  write_list(sample)
  expect run_with_keys("pa\rq") == 0
  write_list(sample.replace("moon,1,", "moon,2,").replace("sun,,Event", "sun,,Calm"))
  expect run_after_setup("o", "pc\rq") == 0 and pages_in("sheets-002.pdf") == [3]
  expect run_after_setup("o", "q") == 0 and marks() == ["* Smuggler", "* Dead Calm"]
}

test "a card that was last printed without its back is changed, though a row like it has no copies" {
  (quantity, key) = each((2, "m"), (1, "a"))
  list = "title,quantity,notes\nGold,1,base\nGold,0,expansion\n"
  write_list(list)
  expect run_with_keys("pa\rq") == 0
  write_list(list.replace("Gold,1", "Gold,{quantity}"))
  expect run_after_setup("o", "p{key}\rq") == 0 and pages_in("sheets-002.pdf") == [quantity]
  expect run_after_setup("o", "q") == 0 and marks() == ["* Gold", "* Gold"]
  expect run_with_keys("pc\rq") == 0 and pages_in("sheets-003.pdf") == [quantity, quantity]
  expect marks() == []
}

test "a game that was only printed without backs isn't said to be unprinted once she wants them" {
  expect run_after_setup("o", "pa\rq") == 0 and run_after_setup("o", "q") == 0
  Stdout.out.clear()
  expect run_with_keys("q") == 0 and Stdout.out.contains("* 2 changed")
}

test "a card that was last printed without its back still needs it once it's renamed" {
  write_list("name,title,quantity\ng1,Gold,2\n")
  expect run_with_keys("pa\rq") == 0 and run_after_setup("o", "pa\rq") == 0
  expect run_after_setup("o", "q") == 0
  write_list("name,title,quantity\ng3,Gold,2\n")
  expect marks() == ["* g3"]
  expect run_after_setup("o", "q") == 0 and marks() == []
  expect run_after_setup("o", "pc\rq") == 0 and pages_in("sheets-003.pdf") == [2, 2]
  expect marks() == []
}

const one_age: Text = "name,title,quantity,back\ng1,Gold,3,Age I\n"
const two_ages: Text = "name,title,quantity,back\ng1,Gold,3,Age II\ng2,Gold,3,Age I\n"

test "choosing faces only marks no card of a deck that's all printed" {
  write_list(one_age)
  expect run_with_keys("pa\rq") == 0
  write_list(two_ages)
  expect run_with_keys("pc\rq") == 0 and pages_in("sheets-002.pdf") == [3, 3]
  expect run_after_setup("o", "q") == 0 and marks() == []
  expect run_with_keys("pc\rq") == 0 and pages_in("sheets-003.pdf") is none
  expect run_after_setup("o", "q") == 0 and marks() == []

  // Both are noted by their faces now, so editing a back doesn't mark them either.
  write_list(two_ages.replace("Age", "Era"))
  expect run_after_setup("o", "q") == 0 and marks() == []
}

test "choosing faces only doesn't change a card that took over another's copies" {
  write_list(one_age)
  expect run_with_keys("pa\rq") == 0
  write_list(two_ages)
  expect marks() == ["* g1"]

  // She has three of the six faces.
  expect run_after_setup("o", "q") == 0 and marks() == ["+ g1", "+ g2"]
}

test "with faces only, a card that took over another's copies is changed once its back is edited" {
  write_list(one_age)
  expect run_with_keys("pa\rq") == 0
  write_list(two_ages)
  expect run_after_setup("o", "q") == 0 and marks() == ["+ g1", "+ g2"]
  write_list(two_ages.replace("Age I\n", "Age III\n"))
  expect marks() == ["* g2"]
  expect run_with_keys("pc\rq") == 0 and pages_in("sheets-002.pdf") == [3]
  expect marks() == []
}
