// A Session runs the view with no terminal.
import io
import system { FakeDisk }
import ./deck { Deck }
import ./starter
import ./template

const shift_tab = "\x1b[Z"
const down = "\x1b[B"
const clear_input = "\x15"
const escape = "\x1b"
const right = "\x1b[C"
const shift_down = "\x1b[1;2B"
const to_rules = "\t\t\t\t"

const sample: Text = starter.sample_list.utf8_lossy()
const admiral = "Admiral of the Drowned Fleet"

// The sample's cards that have a power.
const units: List<Text> = [
  "Lamplighter",
  "Harbor Guard",
  "Smuggler",
  "Tide Witch",
  "Bell Diver",
  admiral,
  "Kraken",
  "Ship's Surgeon",
]

type Run { editor: Editor, session: ui.Session, screen: Text = "" }

fn start(list: Str = sample) -> Run {
  deck = Deck.parse(list)
  var run = Run {
    editor: Editor { app: App.new(deck, starter.design_for(deck.columns)) },
    session: ui.Session.new((80, 24)),
  }

  run.press("")
  run
}

fn Run.press(edit self, keys: Str) {
  @session.send_keys(keys)
  frame = @session.render((edit provider) => with ui.View = edit provider { show(edit @editor) })
  @screen = frame.text()
}

fn after(keys: Str) -> Run {
  var run = start()
  run.press(keys)
  run
}

fn Run.design(self) -> template.Template { @editor.app.design }
fn Run.shown_name(self) -> Text { @editor.app.shown_card()?.name else "" }

// Returns what the panel of the shown card's problems says, on one line.
fn Run.shown_problems(self) -> Text {
  (_, panel) = @screen.cut_text("This card")
  rows = (panel else "").lines().filter(line => line.ends_with("│"))
  rows.filter_map(row => row.trim_suffix("│").split_text("│").list().last()?.trim()).join(" ")
}

// Returns the first row of the panels beside the card that has this text.
fn Run.row_of(self, text: Str) -> Text {
  rows = @screen.lines().filter(line => line.ends_with("│"))
  panels = rows.filter_map(row => row.trim_suffix("│").split_text("│").list().last())
  panels.first_where(row => row.contains(text)) else panic("no row has {text}:\n{@screen}")
}

// Returns the screen from the top of the print dialog on, which leaves out the warnings behind it.
fn Run.dialog_text(self) -> Text { @screen.cut_text("╭ Print").1 else "" }

fn Run.lists_only(self, names: [Text]) -> Bool {
  app = @editor.app
  app.survey.listed.map(at => app.deck.cards[at].name).sorted() == names.sorted()
}

fn Run.save_list(edit self, list: Str) {
  @editor.app.reload(Deck.parse(list))
  @press("")
}

test "it opens on the worst card, and lists all that don't fit" {
  screen = start().screen
  expect screen.contains("12 cards, 27 copies") and screen.contains("2 don't fit")
  expect screen.contains("✗ Mutiny") and screen.contains("✗ Admiral")
  expect screen.contains("title loses “Drowned Fleet”")
}

test "n and N go through the cards, the worst first, and w goes back" {
  expect after("n").shown_name() == "Mutiny"
  expect after("nn").shown_name() == "Lamplighter"
  expect after("N").shown_name() == "Dead Calm"
  expect after("nnnw").shown_name() == "Admiral of the Drowned Fleet"
}

test "Tab goes round the frames" {
  expect after("\t\t").editor.app.selected == 2 and after(shift_tab).editor.app.selected == 5
}

test "a list with no cards or known columns says what to do" {
  var run = start("spell\n")
  run.press("\tnNw")
  expect run.screen.contains("Add some rows") and run.screen.contains("Press t")
}

test "arrows and hjkl move a frame, and with Shift they resize it" {
  expect after("{right}jjkHH{shift_down}").screen.contains("title: text, 53×8 mm at 5,5, 13 pt")
}

test "resizing a frame shows the card that fits it worst, until that card fits" {
  var run = after("{to_rules}nnnJ")
  expect run.shown_name() == "Mutiny" and run.screen.contains("✗ Mutiny")

  // Its nine lines and the outline's padding take 35.3 mm.
  run.press("kkkkkkJJJJJJJ")
  expect run.screen.contains("55×35 mm") and run.screen.contains("✗ Mutiny")
  run.press("J")
  expect run.shown_name() == "Mutiny" and not run.screen.contains("✗ Mutiny")
  expect run.screen.contains("1 doesn't fit")
}

test "resizing shows a card that fails in that frame, though another that fits is fuller" {
  var run = start("title,cost\nKeeper of the Old Light,\nAdmiral of the Fleet,4 coin\n")
  run.editor.app.revise((edit design) => {
    design.change(0, (edit title) => title.style = template.Style { points: 12, weight: :bold })
    design.change(1, (edit cost) => {
      cost.area = template.Area { x: 34, y: 4, width: 25, height: 7 }
      cost.style = template.Style { points: 12, align: :right }
    })
  })

  run.press("H")
  expect run.screen.contains("title: text, 54×7 mm at 4,4") and run.screen.contains("1 doesn't fit")
  expect run.shown_name() == "Admiral of the Fleet" and run.screen.contains("title runs into cost")
}

// Returns the sample with its rules selected, and made this many millimeters tall.
fn with_rules_height(height: Int) -> Run { after("{to_rules}{"J".repeat(height - 27)}") }

test "the cards whose power the rules' outline runs through are listed, and still print" {
  var run = with_rules_height(36)
  expect run.screen.contains("55×36 mm at 4,45") and run.screen.contains("8 don't fit")
  expect run.lists_only(units) and units.has(run.shown_name())
  expect run.shown_problems() == "the outline of rules runs through power"

  run.press("p")
  expect run.screen.contains("✗ Kraken: the outline of rules runs through power  ")
  expect run.screen.contains("all cards: 27 copies")
  run.press("a")
  expect run.editor.print_request == :everything
}

test "an outline lists cards just while it's on their letters, and lost text is still worse" {
  var run = with_rules_height(32)
  expect run.lists_only([admiral, "Mutiny"])
  for _ in 33..=35 {
    run.press("J")
    expect run.lists_only(units + ["Mutiny"]) and run.shown_name() == "Mutiny"
  }

  // The two outlines now cross, and each power is within the rules' outline.
  run.press("JJ")
  expect run.screen.contains("55×37 mm") and run.lists_only([admiral])
}

test "resizing a frame shows a card whose letters its outline runs through" {
  var run = with_rules_height(39)
  expect run.lists_only([admiral])
  run.save_list(sample.replace("skull sword,,", "skull sword,1,"))
  expect run.lists_only([admiral, "Mutiny"])

  run.press("\twN")
  expect run.shown_name() != "Mutiny"
  run.press("L")
  expect run.screen.contains("power: text, 13×9 mm") and run.shown_name() == "Mutiny"
  expect run.shown_problems() == "the outline of power runs through rules"
}

test "a long text that's lost doesn't push an outline's problem out of the card's panel" {
  var run = start("rules,power\n{"Draw a card. ".repeat(60)},1\n")
  run.press("J".repeat(9))
  expect run.shown_problems().contains("the outline of rules runs through power")
  expect run.shown_problems().contains("rules loses")
}

test "an outline counts on a card whose cell is empty, until it's taken off" {
  var run = with_rules_height(39)
  run.press("\ti\r")
  expect run.screen.contains("on every card") and run.lists_only([admiral, "Mutiny"])
  run.press("o")
  expect run.lists_only([admiral])
}

type Nudge = move(Way) | resize(Way) | next_frame | next_card
type Way = left | down | up | right

test "after any resize, the screen shows a card that's listed for that frame, if any is" (
  nudges: List<Nudge>,
) {
  var run = start("title,cost\nKeeper of the Old Light,\nAdmiral of the Fleet,9 coin\nImp,cion\n")
  run.press("-\tkkkkkk\t")  // The title's type is smaller, and the cost is on top of it.
  for nudge in nudges {
    match nudge {
      :move(way) => run.press(["h", "j", "k", "l"][Int(way)].repeat(2))
      :resize(way) => run.press(["H", "J", "K", "L"][Int(way)].repeat(2))
      :next_frame => run.press("\t")
      :next_card => run.press("n")
    }

    if nudge is not :resize(_) { continue }
    column = run.design().frames[run.editor.app.selected].column
    is_listed = run.editor.app.survey.verdicts.map(
      verdict => verdict.problems.any(problem => problem.place == column)
    )
    expect is_listed[run.editor.app.shown] == is_listed.has(true)
  }
}

test "shrinking a frame lists every card that it now cuts off" {
  expect after("{to_rules}{"K".repeat(30)}").screen.contains("12 don't fit")
}

// Returns the size in points at which a frame prints on each card where that isn't its full size.
fn Run.shrunk_in(self, frame: Size) -> List<Text> {
  @editor.app.deck.cards.filter_map(card => {
    part = layout.lay_out(@design(), card).face[frame]
    if part.setting.size == part.frame.style.full_size() { return none }
    "{card.name} {F64(part.setting.size) / 2.0}"
  })
}

fn Run.note_all_printed(edit self) {
  printed =
    @editor.app.ledger_after(@editor.app.survey.current.with_backs.map(card => card.quantity))
  @editor.app.note_printing(printed)
}

test "a long title shrinks until it's whole, and no other card changes" {
  var run = start()
  run.note_all_printed()
  run.press("<<")
  expect run.shrunk_in(0) == ["{admiral} 11"] and run.shown_problems() == "title loses “Fleet”"
  run.press("<")
  expect run.shown_name() == admiral and run.shrunk_in(0) == ["{admiral} 10"]
  expect run.row_of("Admiral").contains("↓ * ×1   96%") and run.lists_only(["Mutiny"])
  expect run.screen.contains("* 1 changed")
}

test "a card that has shrunk isn't changed by other sizes that leave it as it was" {
  var run = after("<<<")
  run.note_all_printed()
  run.press("<<<<")
  expect run.title_sizes() == (13, 6) and run.screen.contains("* 0 changed")
  run.press("+")
  expect run.title_sizes() == (14, 6) and run.screen.contains("* 11 changed")
  expect run.shrunk_in(0) == ["{admiral} 10"] and not run.row_of("Admiral").contains("*")
  run.press("u")
  expect run.screen.contains("* 0 changed")
  run.save_list(sample.replace(admiral, "Admiral"))
  run.press("nnnnnn")
  expect run.shown_name() == "Admiral" and run.screen.contains("13 pt (smallest 6, here 13)")
  expect run.shrunk_in(0) == [] and not run.row_of("Admiral").contains("↓")
}

test "rules shrink and grow back as their frame is resized, on just the card that needs it" {
  var run = after("{to_rules}<")
  expect run.shrunk_in(4) == ["Mutiny 8"] and run.lists_only([admiral, "Mutiny"])
  expect run.shown_problems() == "rules loses “draw that many cards, and you lose 2 ♥.”"
  run.press("<")
  expect run.shrunk_in(4) == ["Mutiny 7.5"] and run.lists_only([admiral])
  run.press("JJJ")
  expect run.screen.contains("55×30 mm") and run.shrunk_in(4) == ["Mutiny 8"]
  run.press("KKKKKK")
  expect run.shrunk_in(4) == ["Mutiny 7"] and run.lists_only([admiral])
  run.press("KK")
  expect run.screen.contains("55×22 mm") and run.shrunk_in(4) == ["Mutiny 7"]
  expect run.lists_only([admiral, "Mutiny"])
}

test "rules shrink away from another frame's outline, but not for their own" {
  var run = with_rules_height(39)
  run.save_list(sample.replace("skull sword,,", "skull sword,1,"))
  expect run.lists_only([admiral, "Mutiny"])
  run.press("<<")
  expect run.shrunk_in(4) == ["Mutiny 8.5"] and run.lists_only([admiral])
  run.save_list(sample)
  expect run.shrunk_in(4) == []
  run.press("KKK")
  expect run.screen.contains("55×36 mm") and run.lists_only(units) and run.shrunk_in(4) == []
  expect run.shown_problems() == "the outline of rules runs through power"
}

test "a title gives way to the type in its corner, even if that could shrink too" {
  var run = after("\t\t{"k".repeat(8)}")
  expect run.screen.contains("type: text, 20×7 mm at 39,4")
  run.press("{shift_tab}{shift_tab}<<<")
  expect run.shrunk_in(0) == ["{admiral} 10"] and run.lists_only([admiral, "Mutiny"])
  expect run.shown_problems().contains("title runs into type")
  run.press("<<<<")
  expect run.shrunk_in(0) == ["{admiral} 9"] and run.lists_only(["Mutiny"])
  run.press("\t\t<<<")
  expect run.shrunk_in(0) == ["{admiral} 9"] and run.shrunk_in(2) == []
  expect run.design().frames[2].style.smallest == 6 and run.lists_only(["Mutiny"])
}

// Returns the sample with a title that's 30 mm wide, and can shrink to 6 points.
fn with_narrow_title() -> Run { after("{"<".repeat(7)}{"H".repeat(25)}") }

test "the card with the smallest type is shown, though another is fuller" {
  var run = with_narrow_title()
  expect run.screen.contains("30×7 mm") and run.shown_name() == admiral
  expect run.shrunk_in(0) == ["Harbor Guard 12", "{admiral} 8.5", "Ship's Surgeon 11"]
  expect run.row_of("Admiral").contains("87%") and run.row_of("title ").contains("99%")
  run.press("{to_rules}<<")
  expect run.screen.contains("all fit") and run.shown_name() == "Mutiny"
  run.press("w")
  expect run.shown_name() == admiral
  run.press("nnnn")
  expect run.row_of("Ship's Surgeon").contains("99%")
}

test "the frame's line gives its sizes" {
  var run = after("<<<")
  expect run.screen.contains("55×7 mm at 4,4, 13 pt (smallest 10, here 10), on every card")
  run.press("n")
  expect run.screen.contains("13 pt (smallest 10, here 13)")
  run.press("{to_rules}<<")
  expect run.screen.contains("9 pt (smallest 7, here 7.5)")
  run.press(">>")
  expect run.screen.contains("at 4,45, 9 pt, on every card")
}

test "it wraps if it has to, and gives no size for a card that hasn't the frame" {
  var run = after("{shift_tab}<N")
  expect run.shown_name() == "Mutiny" and run.screen.contains("14 pt (smallest 13, hidden here)")
  expect run.screen.words().list().join(" ").contains("if power is filled in ? help")
  run.save_list("power\n")
  expect run.screen.contains("14 pt (smallest 13), if power is filled in")
}

test "the lists say where type has shrunk, beside their other marks" {
  var run = with_narrow_title()
  expect run.row_of("title ").contains("↓ 3") and not run.row_of("rules ").contains("↓")
  expect run.row_of("Admiral").contains("↓ * ×1") and not run.row_of("Mutiny").contains("↓")
  run.press("{to_rules}<")
  expect run.row_of("rules ").contains("✗ cuts 1 ↓ 1") and run.row_of("✗ Mutiny").contains("↓ * ×2")
}

test "a frame's name and both of its counts can be read for 2,000 cards" {
  var run = start("symbols\n{"99 coin\n".repeat(2000)}")
  run.press("<")
  expect run.row_of("symbols").contains("✗ cuts 2000 ↓ 2000")
}

test "the sketch breaks its lines at the size that prints" {
  expect start().screen.contains("Admiral of the…")
  expect after("<<<").screen.contains("┣Admiral of the Drowned Fleet ")
  var run = with_narrow_title()
  run.session.resize((100, 40))
  run.press("")
  expect run.screen.contains("Admiral of the ━") and run.screen.contains("Drowned Fleet ━")
}

test "a row of symbols shrinks too" {
  var run = after("\t<<<<")
  run.save_list(sample.replace("Kraken,1,Unit,5 coin", "Kraken,1,Unit,8 coin"))
  expect run.shrunk_in(1) == ["Kraken 11.5"] and run.lists_only([admiral, "Mutiny"])
  run.save_list(sample.replace("Kraken,1,Unit,5 coin", "Kraken,1,Unit,10 coin"))
  expect run.shrunk_in(1) == ["Kraken 10"] and run.lists_only([admiral, "Kraken", "Mutiny"])
  run.press("p")
  expect run.screen.contains("✗ Kraken: cost loses “◉”")
}

test "smaller type can make the whole deck fit" {
  expect after("----{to_rules}--").screen.contains("all fit")
}

test "keys change the selected frame's style" {
  frame = after("+baavo").design().frames[0]
  expect frame.style
    == template.Style { points: 14, weight: :regular, align: :right, anchor: :bottom }
  expect frame.is_outlined
}

// Returns the title's full size, and its smallest if it can shrink.
fn Run.title_sizes(self) -> (Int, Int?) {
  style = @design().frames[0].style
  (style.points, style.smallest)
}

test "the smallest size stops at its limits, and only < makes a frame shrink" {
  var run = after(">")
  expect run.design() == start().design()
  run.press("-+")
  expect run.title_sizes() == (13, none)
  run.press("<".repeat(12))
  expect run.title_sizes() == (13, 4)
  run.press(">".repeat(8))
  expect run.title_sizes() == (13, 12)
  run.press("--++")
  expect run.title_sizes() == (13, none)
}

test "a frame keeps its smallest size until that meets the full size" {
  expect after("<<<+").title_sizes() == (14, 10) and after("<<<--").title_sizes() == (11, 10)
  expect after("<<<---").title_sizes() == (10, none) and after("<>+").title_sizes() == (14, none)
}

test "a smallest size can be undone and redone, and a key at its limit isn't a change" {
  expect after("<<u").title_sizes() == (13, 12) and after("<<uuU").title_sizes() == (13, 12)
  expect after("<-u").title_sizes() == (13, 12) and after("j>u").design() == start().design()
  expect after("{"<".repeat(12)}u").title_sizes() == (13, 5)
}

test "changes can be undone and redone, and a key that changes nothing isn't one" {
  expect after("\txhhhhhhhhuuuuuuuuu").design() == start().design()
  expect after("\txu").editor.app.selected == 1
  expect after("hhhhhhhu").design() == after("hhh").design()
  expect after("jJuuU").design() == after("j").design()
  expect after("julU").design() == after("l").design()
}

test "keys for a frame do nothing once the last is removed" {
  expect after("xxxxxxxjJ+<>b").design().frames.is_empty()
}

test "a new frame is tied to the chosen column, put where there's room, and selected" {
  var run = start("title,loot\nImp,2 gem\n")
  run.press("s{down}\r")
  expect run.screen.contains("loot: symbols, 55×6 mm at 4,11") and run.screen.contains("◆ ◆")
}

test "a frame can be tied to another column" {
  expect after("c{down}{down}\r").design().frames[0].column == "type"
}

test "a frame can be kept for cards with a certain value" {
  var run = after("i{down.repeat(3)}\r")
  expect run.screen.contains("if type is Event") and run.screen.count("if type is Unit") == 1
  run.press("{down.repeat(4)}\r")
  expect run.design().frames[0].condition == :equals("type", "Tactic")
  expect not run.screen.contains("✗ Admiral")
  run.press("i\r")
  expect run.design() == start().design()
}

const power_warning = "⚠ power shows on no card, since no card's type is “Unit”"
const creatures: Text = sample.replace(",Unit,", ",Creature,")

// Returns the sample with its power shown if type is Unit, and its title selected.
fn with_power_for_units() -> Run {
  var run = after("{shift_tab}i{down.repeat(3)}\r{down.repeat(2)}\r\t")
  expect run.design().frames[5].condition == :equals("type", "Unit")
  run
}

test "a value that's renamed in the list gets a warning, whichever frame is selected" {
  var run = with_power_for_units()
  expect run.editor.app.selected == 0 and not run.screen.contains("⚠")
  run.save_list(creatures)
  for _ in 0..6 {
    expect run.screen.contains(power_warning) and run.lists_only([admiral, "Mutiny"])
    run.press("\t")
  }
}

test "a warning comes and goes with the list and the design" {
  var run = with_power_for_units()
  run.save_list(creatures + "Spare,0,unit,,,,,\n")
  expect not run.screen.contains("⚠")
  run.save_list(creatures)
  expect run.screen.contains(power_warning)
  run.press("{shift_tab}{each("i\r", "x")}")
  expect not run.screen.contains("⚠")
  run.press("u")
  expect run.screen.contains(power_warning)
}

test "a column that's removed lists every card, in place of the warning" {
  var run = after("\ti{down.repeat(3)}\r{down.repeat(7)}\r")
  expect run.design().frames[1].condition == :differs("type", "Event")
  run.save_list(sample.replace(",2,Event,", ",2,Weather,").replace(",1,Event,", ",1,Weather,"))
  expect run.screen.contains("⚠ cost shows on every card, since no card's type is “Event”")

  var list = copy sample
  for cell in ["type", "Unit", "Tactic", "Event"] { list = list.replace(",{cell},", ",") }
  run.save_list(list)
  expect not run.screen.contains("⚠") and run.screen.contains("12 don't fit")
  expect run.shown_problems().contains("the list has no column type")
}

// Adds a frame for each value, which shows if type is that value.
fn Run.depend_on(edit self, values: [Text]) {
  @editor.app.revise(
    (edit design) => for value in values {
      design.add(template.Frame { ..design.frames[0], condition: :equals("type", value) })
    }
  )

  @press("")
}

fn numbered(count: Size) -> List<Text> { List.filled_by(count, at => "Kind {at}") }

test "the screen has all the warnings if there's room, or else one and a count of the rest" {
  (rows, count, shown) = each((24, 3, 3), (24, 4, 1), (40, 19, 19), (40, 20, 1), (12, 3, 1))
  var run = start()
  run.session.resize((80, rows))
  run.depend_on(numbered(count))
  expect run.screen.count("⚠") == shown and run.screen.contains("“Kind {shown - 1}”")
  expect run.screen.contains("and {count - 1} more warnings") == (shown < count)
}

test "a long value is wrapped, and doesn't push the count or the cards off the screen" {
  var run = start()
  run.depend_on(["{"very ".repeat(20)}long"])
  expect run.screen.contains("long”")
  run.press("u")
  run.depend_on(["very ".repeat(500), "Fort", "Ship"])
  expect run.screen.contains("type is “very very") and run.screen.contains("and 2 more warnings")
  expect run.screen.contains("✗ Admiral") and run.screen.contains("q quit")
}

test "the print dialog gives a warning before the choices, and still prints" {
  var run = with_power_for_units()
  run.save_list(creatures)
  run.press("p")
  expect run.dialog_text().cut_text("a  all cards: 27 copies").0.contains(power_warning)
  expect run.screen.contains("2 cards don't fit")
  run.press("a")
  expect run.editor.print_request == :everything
}

test "the print dialog has every warning, however many there are and however many cards fail" {
  var run = after(each("----{to_rules}--", "", "{to_rules}{"K".repeat(30)}"))
  count = each(6, 60)
  run.depend_on(numbered(count))
  run.press("p")
  is_failing = not run.editor.app.survey.listed.is_empty()
  expect run.dialog_text().contains(if is_failing { "│ ✗ " } else { "Every card fits." })
  expect run.screen.contains("all cards: 27 copies")

  // A few warnings need no scrolling.
  var seen = run.dialog_text()
  run.press("\t")
  for _ in 6..count {
    run.press(down)
    seen.add(run.dialog_text())
  }

  expect numbered(count).all(value => seen.contains("“{value}”"))
}

test "a copy that was kept is named, beside all else that the screen may have to say"
    with Fs, Disk, FileInfo, FileControl = FakeDisk.new() {
  run_as_written()
  io.make_folders("game")
  io.save("game/template.json", "oops")
  var run = start()
  run.depend_on(numbered(3))
  run.editor.design_file.save("game", run.design())
  run.editor.list_problem = "can't use cards.csv"
  run.press("\t\t\t\t\t<w")
  for text in [
    "Saved over another template.json, and kept a copy of it as template-001.json",
    "“Kind 2”",
    "✗ Admiral",
    "can't use cards.csv",
  ] {
    expect run.screen.contains(text)
  }
}

test "a value is offered once, however its accent was typed" {
  var run = start("title\nÉpée\nE\u{301}pe\u{301}e\n")
  run.press("i{down}\r")
  expect run.screen.count("unless title is") == 1
}

test "a dialog takes the keys, and Esc closes it" {
  var run = after("{each("t", "s", "c", "i", "d", "p", "?")}xj")
  run.press(escape)
  expect run.editor.dialog is none and run.design() == start().design()
}

test "the help fits the screen" {
  screen = after("?").screen
  expect screen.contains("add a text box / symbol row") and screen.contains("Esc close")
  expect screen.contains("< / >") and screen.contains("its type may shrink to")
  expect screen.contains("faces only for cards in sleeves") and screen.contains("↻\u{a0}tap")
}

test "the print dialog lists the cards that don't fit, and counts the sheets" {
  screen = after("p").screen
  expect screen.contains("✗ Admiral of the Drowned Fleet: title loses “Drowned Fleet”")
  expect screen.contains("✗ Mutiny: rules loses") and screen.contains("27 copies on 3 sheets")
}

test "the print dialog counts the cards with shrunk type, and gives its smallest size" {
  var run = with_narrow_title()
  run.press("{to_rules}<<p")
  expect run.dialog_text().contains("4 cards have shrunk type, down to 7.5 pt.")

  // The rules are smaller than the title, but haven't shrunk.
  expect after("<<<p").dialog_text().contains("1 card has shrunk type, down to 10 pt.")
  expect not after(each("p", "\t<<<p")).dialog_text().contains("shrunk")
}

test "it has room for that beside many problems and warnings" {
  var run = after("{to_rules}<{"K".repeat(30)}")
  run.depend_on(numbered(60))
  run.press("p")
  for text in [
    "│ ✗ ",
    "12 cards have shrunk type",
    "“Kind 0”",
    "all cards: 27 copies",
    "Esc cancel",
  ] {
    expect run.dialog_text().contains(text)
  }
}

test "nothing is printed while a card has no quantity" {
  var run = start("title,qty\nImp,2\nOgre,\n")
  run.press("pa")
  expect run.screen.contains("✗ Ogre: quantity isn't") and run.editor.print_request is none
}

test "the setup changes the paper, the flip and the card's size" {
  var run = after("dpfs{clear_input}7\r")
  expect run.screen.contains("Give a size") and run.design().card == start().design().card
  run.press("0x120\r")
  expect run.screen.contains("70x120 mm") and run.screen.contains("Letter")
  expect run.design().flip == :short_edge
}

// Presses the keys in the deck setup, and closes it.
fn Run.set_up(edit self, keys: Str) {
  @press("d{keys}")
  @press(escape)
}

fn Run.setup_says(edit self, text: Str) -> Bool {
  @press("d")
  is_said = @screen.contains(text)
  @press(escape)
  is_said
}

test "o in the setup switches between faces and backs and faces only, and changes nothing else" {
  var run = after("d")
  expect run.screen.contains("o  print         faces and backs")
  run.press("o")
  expect run.screen.contains("o  print         faces only")
  run.press("o")
  expect run.screen.contains("faces and backs") and run.design() == start().design()
}

test "the choice of faces only can be undone and redone" {
  var run = start()
  run.set_up("o")
  run.press("u")
  expect run.setup_says("faces and backs")
  run.press("U")
  expect run.setup_says("faces only")
}

test "with faces only, the back's text and the flip can be set, and are kept" {
  var run = after("dofb{clear_input}Tides\r")
  expect ["faces only", "short edge", "Tides"].all(text => run.screen.contains(text))
  run.press("o")
  expect run.design() == after("dfb{clear_input}Tides\r").design()
}

test "with faces only, the print dialog says that there will be no backs" {
  expect not after("p").dialog_text().contains("backs")
  var run = start()
  run.set_up("o")
  run.press("p")
  expect run.screen.contains("there will be no backs")
  expect run.screen.contains("all cards: 27 copies on 3 sheets")
}

test "it has room for that beside all else that it may have to say" {
  var run = start(each(sample, sample.replace("quantity", "notes")))
  run.set_up("o")
  run.press("{to_rules}<{"K".repeat(30)}")
  run.depend_on(numbered(60))
  run.note_all_printed()
  run.save_list(
    run.editor.app.deck.columns.join(",") + "\n" + (sample.cut('\n').1 else "").repeat(2)
  )
  run.press("p")
  for text in [
    "│ ✗ ", "shrunk type", "“Kind 0”", "no backs", "a  all", "m  changed", "Esc cancel",
  ] {
    expect run.dialog_text().contains(text)
  }
}

const long_back: Text =
  sample.replace("bolt water,,Event", "bolt water,,Antidisestablishmentarianism")

test "with faces only no card is listed for its back, and its percentage is that of its face" {
  var run = start(long_back)
  expect run.lists_only([admiral, "Mutiny", "Squall"])
  while run.shown_name() != "Squall" { run.press("n") }
  expect run.shown_problems() == "back loses “tarianism”"
  listed_row = run.row_of("Squall")

  run.set_up("o")
  expect run.lists_only([admiral, "Mutiny"])
  while run.shown_name() != "Squall" { run.press("n") }
  expect run.row_of("Squall").contains(" 41%") and not run.screen.contains("This card")
  run.press("f")
  expect run.screen.contains("Its back isn't printed.") and not run.screen.contains("Antidis")

  run.set_up("o")
  expect run.lists_only([admiral, "Mutiny", "Squall"]) and run.row_of("Squall") == listed_row
  expect not run.screen.contains("isn't printed")
}

test "a frame on the face still lists a card for what's in its back column" {
  var run = start(long_back)
  run.set_up("o")
  run.press("c{down.repeat(7)}\r")
  expect run.design().frames[0].column == "back" and run.lists_only(["Mutiny", "Squall"])
}

test "a card of any size has room to say that its back isn't printed" {
  var run = after("dos{clear_input}{each("20x20", "20x265", "196x20", "196x265")}\r")
  run.press(escape)
  run.depend_on(numbered(3))
  run.press("f")
  expect run.screen.contains("Its back isn't printed.")
}

test "f shows the back, until a frame is changed" {
  var run = after("db{clear_input}Tides \{moon}\r")
  run.press(escape)
  run.press("f")
  expect run.screen.contains("Tides ☾")
  run.press("N")
  expect run.screen.contains("Event") and not run.screen.contains("Tides")
  run.press("nj")
  expect not run.screen.contains("Tides")
}

test "any keys on a screen of any size leave a real frame and card selected" (
  choices: List<u8>,
  columns: u8,
  rows: u8,
) {
  keys = "hjklHJKL+-<>baovxuUtscidpfnNw?\t\r\r\r\x1b\x1b".char_list().map(key => "{key}") + [down]
  var run = start("title,cost,rules\nImp,coin,Draw a card.\nOgre,2 star,\n")
  run.session.resize((Int(columns) / 2, Int(rows) / 6))
  for choice in choices {
    run.press(keys[choice % keys.size])
    expect run.editor.app.shown_card() is not none
    expect run.design().frames.is_empty() or run.editor.app.selected_frame() is not none
  }
}

test "a list that's saved again stays on the same card, or else goes to the worst" {
  var run = start("title\nImp\nOgre\nAdmiral of the Drowned Fleet\n")
  run.press("N")
  run.editor.app.reload(Deck.parse("title\nOgre\nImp\nAdmiral of the Drowned Fleet\n"))
  expect run.shown_name() == "Ogre"
  run.editor.app.reload(Deck.parse("title\nImp\nAdmiral of the Drowned Fleet\n"))
  expect run.shown_name() == "Admiral of the Drowned Fleet"
}

const sea_units = """
  title,quantity,type,power
  A,1,Sea Unit,7
  B,1,Sea  Unit,7
  C,1,Sea\u{a0}Unit,7
  D,1,SeaUnit,7
  """

fn Run.cards_with_power(self) -> Text {
  cards = @editor.app.deck.cards.filter(card => {
    layout.lay_out(@design(), card).face[2].setting.marks.map(mark => mark.letter.char) == ['7']
  })

  cards.map(card => card.name).join(" ")
}

test "values that differ only in their spaces are one value" {
  (steps, names) = each((2, "A B C"), (3, "D"))
  var run = start(sea_units)
  run.press("{shift_tab}i{down.repeat(3)}\r")
  expect run.screen.count("unless type is") == 2
  expect run.screen.contains("if type is Sea Unit") and run.screen.contains("if type is SeaUnit")
  run.press("{down.repeat(steps)}\r")
  expect run.cards_with_power() == names

  run.save_list(sea_units.replace("A,1,Sea Unit,7\n", ""))
  expect not run.screen.contains("⚠")
  run.press("i{down.repeat(3)}\r")
  expect run.screen.contains("unless type is Sea Unit")
}

const slipped = "title,quantity,rules,\nScout,1,Draw two, then discard one\nGuard,2,Block,\n"
const slip_warning = "⚠ Scout has text in a column with no name"

test "text in a column with no name gets a warning, and marks no card" {
  var run = start(slipped)
  expect run.screen.count("⚠") == 1 and run.screen.contains(slip_warning)
  expect run.screen.contains("all fit") and run.lists_only([])
  run.press("p")
  expect run.dialog_text().count("⚠") == 1 and run.dialog_text().contains(slip_warning)
  run.press(escape)

  run.note_all_printed()
  run.save_list(slipped.replace("Draw two, then discard one", `"Draw two, then discard one",`))
  expect not run.screen.contains("⚠") and run.editor.app.statuses() == [:changed, :unchanged]
}

test "such warnings come after those about frames, and the print dialog has them all" {
  var run = start("title,type,\n" + List.filled_by(40, at => "Imp {at},Unit,note\n").join(""))
  expect run.screen.contains("⚠ Imp 0 has") and run.screen.contains("and 39 more warnings")
  run.depend_on(["Fort"])
  expect run.screen.contains("“Fort”") and run.screen.contains("and 40 more warnings")
  run.press("p")
  expect run.dialog_text().contains("⚠ Imp 0 has")
  run.press(down.repeat(40))
  expect run.dialog_text().contains("⚠ Imp 39 has")
}

const page_down = "\x1b[6~"
const page_up = "\x1b[5~"
const delete = "\x1b[3~"

test "Page Down, Page Up, = and Delete do as n, N, + and x do, and ? closes the help too" {
  var run = after("f{page_down}")
  expect run.shown_name() == "Mutiny" and run.screen.contains("Playtest")
  run.press(page_up.repeat(2))
  expect run.shown_name() == "Dead Calm" and run.screen.contains("Event")
  expect not run.screen.contains("No ship moves")
  run.press("=")
  expect run.shown_name() == admiral and run.screen.contains("Admiral of the…")
  expect run.screen.contains("title: text, 55×7 mm at 4,4, 14 pt")
  run.press(delete)
  expect run.design().frames.all(frame => frame.column != "title")
  expect run.screen.contains("cost: symbols")
  run.press("?")
  expect run.screen.contains("╭ Help")
  run.press("?")
  expect not run.screen.contains("╭ Help")
}

test "a new frame goes in the middle if no strip of the card is free" {
  expect after("t\r").screen.contains("title: text, 55×6 mm at 4,41, 9 pt, on every card")
}

test "going to another card size and back can change cards, and undo mends it" {
  var run = start()
  run.note_all_printed()
  run.set_up("s{clear_input}44x68\rs{clear_input}63x88\r")
  expect run.screen.contains("title: text, 55×8 mm") and run.screen.contains("* 11 changed")
  run.press("uu")
  expect run.screen.contains("title: text, 55×7 mm") and run.screen.contains("* 0 changed")
}

test "a card with a quantity of 0 is still listed, and can be the worst" {
  var run = start()
  run.save_list(sample.replace("Mutiny,2", "Mutiny,0"))
  run.press("{to_rules}J")
  expect run.shown_name() == "Mutiny" and run.row_of("✗ Mutiny").contains("×0")
  expect run.screen.contains("2 don't fit")
  run.press("p")
  expect run.dialog_text().contains("✗ Mutiny")
  expect run.dialog_text().contains("all cards: 25 copies on 3 sheets")
}

test "a warning calls a card with no name by its row" {
  screen = start("title,rules,\nImp,Draw,\n,Block,note\n").screen
  expect screen.count("⚠") == 1 and screen.contains("⚠ Row 3 has text in a column with no name")
}

test "the lists mark a card that's far too full, and one whose quantity can't be read" {
  var run = start("title,quantity,rules\nImp,lots,Draw\nTome,1,{"Draw a card. ".repeat(1000)}\n")
  expect run.screen.contains("2 cards, 1 copy") and run.screen.contains("2 don't fit")
  expect run.row_of("×").contains("✗ Tome") and run.row_of("✗ Tome").contains(">999%")
  expect run.row_of("✗ Imp").contains("×?")
  run.press("p")
  expect run.dialog_text().contains("Nothing can be printed until every card has a quantity.")
}
