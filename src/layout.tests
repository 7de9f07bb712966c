import ./condition { Condition }
import ./deck { Deck }
import ./style { Align, Anchor, Points }
import ./template { Area }

const title = Frame { column: "title", area: Area { x: 3, y: 3, width: 57, height: 5 } }

const cost = Frame {
  column: "cost",
  kind: :symbols,
  area: Area { x: 40, y: 3, width: 20, height: 5 },
  style: Style { align: :right },
}

fn design_of(frames: [Frame]) -> Template {
  var design = Template.new()
  for frame in frames { design.add(frame) }
  design
}

// Returns what's wrong with the first card of the list.
fn problems_of(frames: [Frame], list: Str) -> List<Text> {
  card = Deck.parse(list).cards[0]
  lay_out(design_of(frames), card).inspect(card).problems.map(problem => problem.describe())
}

test "a card that fits has no problems, though its frames overlap" {
  expect problems_of([title, cost], "title,cost\nImp,2 coin\n").is_empty()
}

test "text that's cut off is quoted" {
  expect problems_of([title], "title\n\"Imp\nof the pit\"\n") == ["title loses “of the pit”"]
}

test "an outline leaves less room for text" {
  expect problems_of([Frame { ..title, is_outlined: true }], "title\nImp\n")
    == ["title loses “Imp”"]
}

test "letters that print on top of each other are a problem" {
  expect problems_of([title, cost], "title,cost\nThe Most Dreadful Imp of the Pit,4 coin\n")
    == ["title runs into cost", "cost runs into title"]
}

// Its top edge is level with the middle of the title's letters.
const box = Frame {
  column: "power",
  area: Area { x: 0, y: 5, width: 20, height: 9 },
  is_outlined: true,
}

test "an outline through a letter or a symbol is a problem in both frames" {
  expect problems_of([title, box], "title,power\n{each("Imp", "\{coin}")},\n")
    == ["the outline of power runs through title", "the outline of power runs through title"]
}

test "an outline strikes nothing if its frame is hidden, or the letters are cut off" {
  hidden = Frame { ..box, condition: :filled("power") }
  expect problems_of([title, hidden], "title,power\nImp,\n").is_empty()

  lower = Frame { ..box, area: Area { ..box.area, y: 7 } }
  expect problems_of([title, lower], "title,power\n\"Imp\nÈve\",\n") == ["title loses “Ève”"]
}

test "a frame that's hidden on a card can't be a problem for it" {
  for_units = Frame { ..cost, condition: :equals("type", "unit") }
  expect problems_of([for_units], "type,cost\nspell,50 coin\n").is_empty()
  expect problems_of([for_units], "type,cost\nunit,50 coin\n").size == 1
}

test "a column that was renamed doesn't just leave its frame blank" {
  expect problems_of([title], "name\nImp\n") == ["the list has no column title"]
  expect problems_of([Frame { ..title, condition: Condition.filled("power") }], "title\nImp\n")
    == ["the list has no column power"]
}

test "unknown symbols and quantities are problems" {
  expect problems_of([cost], "cost,qty\ncion,lots\n")
    == ["quantity isn't a number from 0 to 9999", "cost can't print cion"]
}

test "a back has the card's own text or else the deck's, and has to fit too" {
  cards = Deck.parse("title,back\nImp,\nStorm,Event\n").cards
  expect cards.map(card => back_text(Template.new(), card)) == ["Playtest", "Event"]
  expect problems_of([], "back\nIncomprehensibilities_\n")[0].starts_with("back loses")
}

fn Frame.down_to(self, smallest: Points) -> Frame {
  Frame { ..self, style: Style { ..@style, smallest } }
}

// Returns the size of each frame's type on the first card of the list, in points.
fn sizes_of(frames: [Frame], list: Str) -> List<F64> {
  lay_out(design_of(frames), Deck.parse(list).cards[0]).face
    .map(part => F64(part.setting.size) / 2.0)
}

const long_title = "The Most Dreadful Imp of the Pit"

test "type shrinks only as far as it has to, and no further than it may" {
  list = "title\n{long_title} and the Deep\n"
  expect sizes_of([title.down_to(4)], "title\nImp\n") == [9.0]
  expect sizes_of([title.down_to(4)], list) == [7.5] and problems_of([title.down_to(4)], list) == []
  expect sizes_of([title.down_to(8)], list) == [8.0]
  expect problems_of([title.down_to(8)], list) == ["title loses “Deep”"]
}

test "a frame gives way to one that's later or doesn't shrink" {
  list = "title,cost\n{long_title},4 coin\n"
  expect sizes_of([title.down_to(4), each(cost, cost.down_to(4))], list) == [8.5, 9.0]
  expect sizes_of([cost, title.down_to(4)], list) == [9.0, 8.5]
  expect sizes_of([cost.down_to(4), title.down_to(4)], list) == [7.5, 9.0]
}

test "type keeps clear of the outline of a frame whose letters aren't in place yet" {
  corner = Frame { ..box, area: Area { x: 44, y: 0, width: 15, height: 9 } }.down_to(4)
  expect sizes_of([corner, title.down_to(4)], "title,power\n{long_title},\n") == [9.0, 7.5]
}

test "type takes the first size that's clear, though the next one down isn't" {
  // At 9 points, the line passes between two words.
  corner = Frame { ..box, area: Area { x: 45, y: 0, width: 15, height: 9 } }
  larger = Frame { ..title, style: Style { points: 10 } }
  expect sizes_of([larger.down_to(4), corner], "title,power\n{long_title},\n") == [9.0, 9.0]
}

test "if no size is clear, type shrinks only until it loses no text" {
  frames = [title.down_to(7), box]
  expect sizes_of(frames, "title,power\nImp,\n") == [9.0, 9.0]
  expect sizes_of(frames, "title,power\n{long_title} and the Deep,\n") == [7.5, 9.0]
}

test "type doesn't shrink where it's hidden, or for what can't be printed" {
  hidden = Frame { ..title, condition: :empty("title") }
  expect sizes_of([hidden.down_to(4)], "title\n{long_title.repeat(9)}\n") == [9.0]
  expect sizes_of([cost.down_to(4)], "cost\ncion\n") == [9.0]
}

test "type that has shrunk is set just as if that were its full size" {
  card = Deck.parse("title\n{long_title} \{coin}\n").cards[0]
  style = Style { points: 13, align: each(Align.all), anchor: each(Anchor.all) }
  shrunk = lay_out(design_of([Frame { ..title, style }.down_to(4)]), card).face[0]
  fixed =
    lay_out(design_of([Frame { ..title, style: Style { ..style, points: 10 } }]), card).face[0]
  expect shrunk.setting == fixed.setting
}
