import ./deck { Deck }
import ./template { Area, Condition }

const title = Frame { column: "title", area: Area { x: 3, y: 3, width: 57, height: 5 } }

const cost = Frame {
  column: "cost",
  kind: :symbols,
  area: Area { x: 40, y: 3, width: 20, height: 5 },
  style: Style { align: :right },
}

// Returns what's wrong with the first card of the list.
fn problems_of(frames: [Frame], list: Str) -> List<Text> {
  var design = Template.new()
  for frame in frames { design.add(frame) }
  card = Deck.parse(list).cards[0]
  lay_out(design, card).inspect(card).problems.map(problem => problem.describe())
}

test "a card that fits has no problems, though its frames overlap" {
  expect problems_of([title, cost], "title,cost\nImp,2 coin\n").is_empty()
}

test "text that's cut off is quoted" {
  expect problems_of([title], "title\n\"Imp\nof the pit\"\n") == ["title loses “of the pit”"]
}

test "an outline leaves less room for text" {
  expect problems_of([Frame { ..title, is_outlined: true }], "title\nImp\n")
    == ["title loses “Imp”"]
}

test "letters that print on top of each other are a problem" {
  expect problems_of([title, cost], "title,cost\nThe Most Dreadful Imp of the Pit,4 coin\n")
    == ["title runs into cost", "cost runs into title"]
}

// Its top edge is level with the middle of the title's letters.
const box = Frame {
  column: "power",
  area: Area { x: 0, y: 5, width: 20, height: 9 },
  is_outlined: true,
}

test "an outline through a letter or a symbol is a problem in both frames" {
  expect problems_of([title, box], "title,power\n{each("Imp", "\{coin}")},\n")
    == ["the outline of power runs through title", "the outline of power runs through title"]
}

test "an outline strikes nothing if its frame is hidden, or the letters are cut off" {
  hidden = Frame { ..box, condition: :filled("power") }
  expect problems_of([title, hidden], "title,power\nImp,\n").is_empty()

  lower = Frame { ..box, area: Area { ..box.area, y: 7 } }
  expect problems_of([title, lower], "title,power\n\"Imp\nÈve\",\n") == ["title loses “Ève”"]
}

test "a frame that's hidden on a card can't be a problem for it" {
  for_units = Frame { ..cost, condition: :equals("type", "unit") }
  expect problems_of([for_units], "type,cost\nspell,50 coin\n").is_empty()
  expect problems_of([for_units], "type,cost\nunit,50 coin\n").size == 1
}

test "a column that was renamed doesn't just leave its frame blank" {
  expect problems_of([title], "name\nImp\n") == ["the list has no column title"]
  expect problems_of([Frame { ..title, condition: Condition.filled("power") }], "title\nImp\n")
    == ["the list has no column power"]
}

test "unknown symbols and quantities are problems" {
  expect problems_of([cost], "cost,qty\ncion,lots\n")
    == ["quantity isn't a number from 0 to 9999", "cost can't print cion"]
}

test "a back has the card's own text or else the deck's, and has to fit too" {
  cards = Deck.parse("title,back\nImp,\nStorm,Event\n").cards
  expect cards.map(card => back_text(Template.new(), card)) == ["Playtest", "Event"]
  expect problems_of([], "back\nIncomprehensibilities_\n")[0].starts_with("back loses")
}
