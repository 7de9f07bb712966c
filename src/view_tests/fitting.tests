// Which cards are listed, and which one is shown, as frames are resized.
import /src/style { Style }
import /src/template
import /src/view { admiral, after, down, right, sample, start, to_rules, units, with_rules_height }

test "resizing a frame shows the card that fits it worst, until that card fits" {
  var run = after("{to_rules}nnnJ")
  expect run.shown_name() == "Mutiny" and run.screen.contains("✗ Mutiny")

  // Its nine lines and the outline's padding take 35.3 mm.
  run.press("kkkkkkJJJJJJJ")
  expect run.screen.contains("55×35 mm") and run.screen.contains("✗ Mutiny")
  run.press("J")
  expect run.shown_name() == "Mutiny" and not run.screen.contains("✗ Mutiny")
  expect run.screen.contains("1 doesn't fit")
}

test "resizing shows a card that fails in that frame, though another that fits is fuller" {
  var run = start("title,cost\nKeeper of the Old Light,\nAdmiral of the Fleet,4 coin\n")
  run.editor.app.revise((edit design) => {
    design.change(0, (edit title) => title.style = Style { points: 12, weight: :bold })
    design.change(1, (edit cost) => {
      cost.area = template.Area { x: 34, y: 4, width: 25, height: 7 }
      cost.style = Style { points: 12, align: :right }
    })
  })

  run.press("H")
  expect run.screen.contains("title: text, 54×7 mm at 4,4") and run.screen.contains("1 doesn't fit")
  expect run.shown_name() == "Admiral of the Fleet" and run.screen.contains("title runs into cost")
}

type Nudge = move(Way) | resize(Way) | next_frame | next_card
type Way = left | down | up | right

test "after any resize, the screen shows a card that's listed for that frame, if any is" (
  nudges: List<Nudge>,
) {
  var run = start("title,cost\nKeeper of the Old Light,\nAdmiral of the Fleet,9 coin\nImp,cion\n")
  run.press("-\tkkkkkk\t")  // The title's type is smaller, and the cost is on top of it.
  for nudge in nudges {
    match nudge {
      :move(way) => run.press(["h", "j", "k", "l"][Int(way)].repeat(2))
      :resize(way) => run.press(["H", "J", "K", "L"][Int(way)].repeat(2))
      :next_frame => run.press("\t")
      :next_card => run.press("n")
    }

    if nudge is not :resize(_) { continue }
    column = run.design().frames[run.editor.app.selected].column
    is_listed = run.editor.app.survey.verdicts.map(
      verdict => verdict.problems.any(problem => problem.place == column)
    )
    expect is_listed[run.editor.app.shown] == is_listed.has(true)
  }
}

test "making a frame smaller lists every card that it now cuts off" {
  expect after("{to_rules}{"K".repeat(30)}").screen.contains("12 don't fit")
}

test "smaller type can make the whole deck fit" {
  expect after("----{to_rules}--").screen.contains("all fit")
}

test "a card with a quantity of 0 is still listed, and can be the worst" {
  var run = start()
  run.save_list(sample.replace("Mutiny,2", "Mutiny,0"))
  run.press("{to_rules}J")
  expect run.shown_name() == "Mutiny" and run.row_of("✗ Mutiny").contains("×0")
  expect run.screen.contains("2 don't fit")
  run.press("p")
  expect run.dialog_text().contains("✗ Mutiny")
  expect run.dialog_text().contains("all cards: 25 copies on 3 sheets")
}

test "the cards whose power the rules' outline runs through are listed, and still print" {
  var run = with_rules_height(36)
  expect run.screen.contains("55×36 mm at 4,45") and run.screen.contains("8 don't fit")
  expect run.lists_only(units) and units.has(run.shown_name())
  expect run.shown_problems() == "the outline of rules runs through power"

  run.press("p")
  expect run.screen.contains("✗ Kraken: the outline of rules runs through power  ")
  expect run.screen.contains("all cards: 27 copies")
  run.press("a")
  expect run.editor.print_request == :everything
}

test "an outline lists cards just while it's on their letters, and lost text is still worse" {
  var run = with_rules_height(32)
  expect run.lists_only([admiral, "Mutiny"])
  for _ in 33..=35 {
    run.press("J")
    expect run.lists_only(units + ["Mutiny"]) and run.shown_name() == "Mutiny"
  }

  // The two outlines now cross, and each power is within the rules' outline.
  run.press("JJ")
  expect run.screen.contains("55×37 mm") and run.lists_only([admiral])
}

test "resizing a frame shows a card whose letters its outline runs through" {
  var run = with_rules_height(39)
  expect run.lists_only([admiral])
  run.save_list(sample.replace("skull sword,,", "skull sword,1,"))
  expect run.lists_only([admiral, "Mutiny"])

  run.press("\twN")
  expect run.shown_name() != "Mutiny"
  run.press("L")
  expect run.screen.contains("power: text, 13×9 mm") and run.shown_name() == "Mutiny"
  expect run.shown_problems() == "the outline of power runs through rules"
}

test "a long text that's lost doesn't push an outline's problem out of the card's panel" {
  var run = start("rules,power\n{"Draw a card. ".repeat(60)},1\n")
  run.press("J".repeat(9))
  expect run.shown_problems().contains("the outline of rules runs through power")
  expect run.shown_problems().contains("rules loses")
}

test "an outline counts on a card whose cell is empty, until it's taken off" {
  var run = with_rules_height(39)
  run.press("\ti\r")
  expect run.screen.contains("on every card") and run.lists_only([admiral, "Mutiny"])
  run.press("o")
  expect run.lists_only([admiral])
}
