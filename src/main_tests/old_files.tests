// Games that earlier versions of the program saved.
import /src/history { Status }
import /src/main { marks, pages_in, run_after_setup, run_with_keys, write_file, write_list }
import /src/sync

with main

// The program wrote these two files before type could shrink.
pub const earlier_design: Text = `{"card":{"width":63,"height":88},"frames":[{"column":"title","kind":"text","area":{"x":4,"y":4,"width":55,"height":7},"style":{"points":13,"weight":"bold","align":"left","anchor":"middle"},"is_outlined":false,"condition":"always"},{"column":"rules","kind":"text","area":{"x":4,"y":45,"width":55,"height":27},"style":{"points":9,"weight":"regular","align":"left","anchor":"top"},"is_outlined":true,"condition":"always"}],"back_text":"Playtest","paper":"a4","flip":"long_edge"}`

const earlier_history: Text = `{"cards":[{"name":"Imp","look":"512f5d89ff880df8b745881b7a2aedf209a03d63a4ad341210d9362bddb14b8f"},{"name":"Admiral of the Drowned Fleet","look":"05c8d38049f1cd9562528dd1681a8abcd9b80debf65b0a15e40b1be6260d40b0"}],"copies":{"512f5d89ff880df8b745881b7a2aedf209a03d63a4ad341210d9362bddb14b8f":2,"05c8d38049f1cd9562528dd1681a8abcd9b80debf65b0a15e40b1be6260d40b0":1}}`

// `imp` is the list's first row, which was "Imp,2,Draw." when it was printed.
fn restore_earlier_game(imp: Str) {
  write_list("title,quantity,rules\n{imp}\nAdmiral of the Drowned Fleet,1,Smash.\n")
  write_file("template.json", earlier_design)
  write_file("printed.json", earlier_history)
}

test "a game that was printed before type could shrink has nothing that shrinks or is changed" {
  restore_earlier_game("Imp,2,Draw.")
  app = sync.open("game").app
  expect app.design.frames.map(frame => frame.style.can_shrink()) == [false, false]
  expect app.statuses() == [:unchanged, :unchanged] and app.survey.listed == [1]
}

test "a design from before faces only prints faces and backs" {
  write_file("template.json", earlier_design)
  expect sync.open("game").app.design.sides is :faces_and_backs
}

test "the faces of a game that was printed before faces only count as printed" {
  (imp, status) = each(
    ("Imp,2,Draw.", Status.unchanged),
    ("Imp,3,Draw.", Status.short),
    ("Imp,2,Draw two.", Status.changed),
  )
  restore_earlier_game(imp)
  var app = sync.open("game").app
  app.revise((edit design) => (design.sides, design.back_text) = (:faces_only, "Tides"))
  expect app.statuses() == [status, :unchanged] and Fs.files["game/printed.json"] == earlier_history
}

test "a game from before faces only notes its faces at the next printing, whatever backs follow" {
  restore_earlier_game("Imp,2,Draw two.")
  expect run_after_setup("o", "pc\rq") == 0 and pages_in("sheets-001.pdf") == [2]
  expect run_after_setup("b!\r", "q") == 0 and marks() == []
  expect sync.open("game").app.design.back_text == "Playtest!"
}

// The program wrote this after printing Gold with its back and then without, before it had
// `backless`.
const gold_history: Text = `{"cards":[{"name":"Gold","look":"1af496a6faec0055fcc855659d4c1ffad5be8e00025121501c1605274bcac6c9"},{"name":"Gold","look":"96a17a7618d6824eba92df145d3b0c8e30a0989bc04698ff748118b1b36a1d8f"}],"copies":{"1af496a6faec0055fcc855659d4c1ffad5be8e00025121501c1605274bcac6c9":1,"96a17a7618d6824eba92df145d3b0c8e30a0989bc04698ff748118b1b36a1d8f":1},"faces":{"cards":[{"name":"Gold","look":"1af496a6faec0055fcc855659d4c1ffad5be8e00025121501c1605274bcac6c9"},{"name":"Gold","look":"1af496a6faec0055fcc855659d4c1ffad5be8e00025121501c1605274bcac6c9"}],"copies":{"1af496a6faec0055fcc855659d4c1ffad5be8e00025121501c1605274bcac6c9":1}}}`

test "a card that the first version with faces only printed without its back is changed" {
  write_list("title,quantity,notes\nGold,1,base\nGold,0,expansion\n")
  write_file("printed.json", gold_history)
  expect marks() == ["* Gold", "* Gold"]
  expect run_with_keys("pc\rq") == 0 and marks() == []
}

// The program wrote this after g2 took over the copies of g1, and it left g2 out of the faces.
const ages_history: Text = `{"cards":[{"name":"g1","look":"a39d707b9d6636ceda84c963c4dd64ca98f8af6e7b576c38a08fec872796d920"},{"name":"g2","look":"96183ce248f0de5f4e8fe3af5567007c1deeabd4771106fd9042eaec39692513"}],"copies":{"a39d707b9d6636ceda84c963c4dd64ca98f8af6e7b576c38a08fec872796d920":3,"96183ce248f0de5f4e8fe3af5567007c1deeabd4771106fd9042eaec39692513":3},"faces":{"cards":[{"name":"g1","look":"1af496a6faec0055fcc855659d4c1ffad5be8e00025121501c1605274bcac6c9"}],"copies":{"1af496a6faec0055fcc855659d4c1ffad5be8e00025121501c1605274bcac6c9":3}}}`

test "choosing faces only marks no card that the first version with faces only had printed" {
  write_list("name,title,quantity,back\ng1,Gold,3,Age II\ng2,Gold,3,Age I\n")
  write_file("printed.json", ages_history)
  expect run_after_setup("o", "q") == 0 and marks() == []
}

// The program wrote these two files when it printed B and C without their power.
const sea_design: Text = `{"card":{"width":63,"height":88},"frames":[{"column":"title","kind":"text","area":{"x":4,"y":4,"width":55,"height":7},"style":{"points":13,"weight":"bold","align":"left","anchor":"middle"},"is_outlined":false,"condition":"always"},{"column":"type","kind":"text","area":{"x":39,"y":12,"width":20,"height":7},"style":{"points":9,"weight":"regular","align":"right","anchor":"middle"},"is_outlined":false,"condition":"always"},{"column":"power","kind":"text","area":{"x":47,"y":75,"width":12,"height":9},"style":{"points":14,"weight":"bold","align":"center","anchor":"middle"},"is_outlined":true,"condition":{"equals":["type","Sea Unit"]}}],"back_text":"Playtest","paper":"a4","flip":"long_edge","sides":"faces_and_backs"}`
const sea_history: Text = `{"cards":[{"name":"A","look":"3e8a81fa36ee090d395217efcee866692a00de468805fac3ccd499b94723c0d7"},{"name":"B","look":"741505db616d999d68b2879231d7c7027f642ffe59fcd8da8e8804a71cc31400"},{"name":"C","look":"5ab113eca3707a4dd70f90ddfde5bcb26ad9df8c597f3e9314211673115907a6"},{"name":"D","look":"9a5b54ec456b6290cb93672fc454a22ec0ed804b75138c5113d66b9954cae131"}],"copies":{"3e8a81fa36ee090d395217efcee866692a00de468805fac3ccd499b94723c0d7":1,"741505db616d999d68b2879231d7c7027f642ffe59fcd8da8e8804a71cc31400":1,"5ab113eca3707a4dd70f90ddfde5bcb26ad9df8c597f3e9314211673115907a6":1,"9a5b54ec456b6290cb93672fc454a22ec0ed804b75138c5113d66b9954cae131":1},"faces":{"cards":[{"name":"A","look":"94b9ff0eed3fb5b7d2574afc6bda8f4f337c4ade36a72eaff666998cd0c8d456"},{"name":"B","look":"e0b5b92202150405c2607d82379d15ed19ff0c5d9db0bce073712e46b7d8a148"},{"name":"C","look":"27380e63157d91f5f88ef706960b5c46e26143099d0cef5e51d7f042ecb7c90a"},{"name":"D","look":"e78786810067d222abde029e73ac8f9084cca193f742a41c87f879d0ac443515"}],"copies":{"94b9ff0eed3fb5b7d2574afc6bda8f4f337c4ade36a72eaff666998cd0c8d456":1,"e0b5b92202150405c2607d82379d15ed19ff0c5d9db0bce073712e46b7d8a148":1,"27380e63157d91f5f88ef706960b5c46e26143099d0cef5e51d7f042ecb7c90a":1,"e78786810067d222abde029e73ac8f9084cca193f742a41c87f879d0ac443515":1}}}`

test "the cards that were printed without a frame because of their spaces are changed" {
  rows = "A,1,Sea Unit,7\nB,1,Sea  Unit,7\nC,1,Sea\u{a0}Unit,7\nD,1,SeaUnit,7\n"
  write_list("title,quantity,type,power\n{rows}")
  write_file("template.json", sea_design)
  write_file("printed.json", sea_history)
  expect marks() == ["* B", "* C"]
}
