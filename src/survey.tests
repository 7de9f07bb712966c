import ./deck { Deck }
import ./style { Style }
import ./template { Area, Frame }

fn survey_of(list: Str) -> Survey {
  var design = Template.new()
  design.add(Frame { column: "title", area: Area { x: 0, y: 0, width: 20, height: 4 } })
  design.add(Frame { column: "rules", area: Area { x: 0, y: 9, width: 20, height: 8 } })
  Survey.of(design, Deck.parse(list).cards)
}

test "cards that don't fit are listed, the worst first" {
  found = survey_of("""
    title,rules
    Imp,Draw a card.
    Ogre of the Hills,Smash.
    Troll,\{nothing}
    Wizard,Draw two cards and then discard one. Each opponent does the same thing twice.
    """)
  expect found.listed == [3, 1, 2] and found.worst() == 3
  expect found.worst_in(0) == 1 and found.worst_in(1) == 3
}

test "in a frame, lost text is worse than any other problem, and that's worse than a tight fit" {
  list = "title,rules\nHobgoblin,Go.\n火,Go.\n"
  expect survey_of(list).worst_in(0) == 1
  expect survey_of(list + "Ogre of the Hills,Go.\n").worst_in(0) == 2
}

test "a problem in one frame doesn't make a card the worst in another" {
  expect survey_of("title,rules\nImp,\{nothing}\nHobgoblin,Go.\n").worst_in(0) == 1
}

test "when every card fits, the worst is the tightest" {
  found = survey_of("title,rules\nImp,Go.\nHobgoblin,Go.\nOgre,Go on.\n")
  expect found.listed.is_empty() and found.worst() == 1 and found.worst_in(1) == 2
}

test "an empty deck has no worst card" {
  found = survey_of("title,rules\n")
  expect found.worst() is none and found.worst_in(0) is none
}

// Both frames can shrink to 4 points, the title from 9 and the rules from 14.
fn shrinking_survey_of(list: Str) -> Survey {
  var design = Template.new()
  design.add(Frame {
    column: "title",
    area: Area { x: 0, y: 0, width: 20, height: 4 },
    style: Style { smallest: 4 },
    condition: :differs("rules", "Hide."),
  })

  design.add(Frame {
    column: "rules",
    area: Area { x: 0, y: 9, width: 20, height: 6 },
    style: Style { points: 14, smallest: 4 },
  })

  Survey.of(design, Deck.parse("title,rules\n{list}").cards)
}

test "in a frame, smaller type is worse than a tighter fit, and any problem is worse than both" {
  list = "oooooooooooo,\nooooooooooooo,\n{"o".repeat(99)},Hide.\n"
  found = shrinking_survey_of(list)
  (fuller, smaller) = (found.verdicts[0].fits[0], found.verdicts[1].fits[0])
  expect fuller.fill > smaller.fill and 0 < fuller.shrinkage < smaller.shrinkage
  expect found.worst_in(0) == 1 and found.verdicts[2].shrinkage() == 0
  expect shrinking_survey_of(list + "火,\n").worst_in(0) == 3
  expect shrinking_survey_of(list + "火,\n{"o".repeat(99)},\n").worst_in(0) == 4
}

test "when every card fits, the worst shrank by the most points in one frame, then is the fullest" {
  // The first has the smallest type, and has shrunk the most in all.
  list = "oooooooooooooo,oooooooo\nImp,ooooooooo\n"
  found = shrinking_survey_of(list)
  expect found.verdicts.map(verdict => verdict.fits.map(fit => fit.shrinkage)) == [[4, 3], [0, 6]]
  expect found.listed.is_empty() and found.worst() == 1
  tied = shrinking_survey_of(list + "oooooooooooo,ooooooooo\n")
  expect tied.verdicts[2].shrinkage() == 6 and tied.worst() == 2
  expect shrinking_survey_of(list + "火,\n").worst() == 2
}
