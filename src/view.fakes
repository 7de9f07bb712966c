// Runs the view with no terminal and no disk, for the tests of the screen.
import ./deck { Deck }
import ./starter
import ./template

pub const shift_tab = "\x1b[Z"
pub const down = "\x1b[B"
pub const right = "\x1b[C"
pub const shift_down = "\x1b[1;2B"
pub const page_down = "\x1b[6~"
pub const page_up = "\x1b[5~"
pub const delete = "\x1b[3~"
pub const escape = "\x1b"
pub const clear_input = "\x15"
pub const to_rules = "\t\t\t\t"

pub const sample: Text = starter.sample_list.utf8_lossy()
pub const admiral = "Admiral of the Drowned Fleet"

// The sample's cards that have a power.
pub const units: List<Text> = [
  "Lamplighter",
  "Harbor Guard",
  "Smuggler",
  "Tide Witch",
  "Bell Diver",
  admiral,
  "Kraken",
  "Ship's Surgeon",
]

pub data Run { editor: Editor, session: ui.Session, screen: Text = "" }

pub fn start(list: Str = sample) -> Run {
  deck = Deck.parse(list)
  var run = Run {
    editor: Editor { app: App.new(deck, starter.design_for(deck.columns)) },
    session: ui.Session.new((80, 24)),
  }

  run.press("")
  run
}

pub fn Run.press(edit self, keys: Str) {
  @session.send_keys(keys)
  frame = @session.render((edit provider) => with ui.View = edit provider { show(edit @editor) })
  @screen = frame.text()
}

pub fn after(keys: Str) -> Run {
  var run = start()
  run.press(keys)
  run
}

// Presses the keys in the deck setup, and closes it.
pub fn Run.set_up(edit self, keys: Str) {
  @press("d{keys}")
  @press(escape)
}

pub fn Run.save_list(edit self, list: Str) {
  @editor.app.reload(Deck.parse(list))
  @press("")
}

pub fn Run.note_all_printed(edit self) {
  printed =
    @editor.app.ledger_after(@editor.app.survey.current.with_backs.map(card => card.quantity))
  @editor.app.note_printing(printed)
}

// Adds a frame for each value, which shows if type is that value.
pub fn Run.depend_on(edit self, values: [Text]) {
  @editor.app.revise(
    (edit design) => for value in values {
      design.add(template.Frame { ..design.frames[0], condition: :equals("type", value) })
    }
  )

  @press("")
}

pub fn numbered(count: Size) -> List<Text> { List.filled_by(count, at => "Kind {at}") }

// Returns the sample with its rules selected, and made this many millimeters tall.
pub fn with_rules_height(height: Int) -> Run { after("{to_rules}{"J".repeat(height - 27)}") }

// Returns the sample with a title that's 30 mm wide, and can shrink to 6 points.
pub fn with_narrow_title() -> Run { after("{"<".repeat(7)}{"H".repeat(25)}") }

pub fn Run.design(self) -> template.Template { @editor.app.design }

pub fn Run.shown_name(self) -> Text { @editor.app.shown_card()?.name else "" }

// Returns what the panel of the shown card's problems says, on one line.
pub fn Run.shown_problems(self) -> Text {
  (_, panel) = @screen.cut_text("This card")
  rows = (panel else "").lines().filter(line => line.ends_with("│"))
  rows.filter_map(row => row.trim_suffix("│").split_text("│").list().last()?.trim()).join(" ")
}

// Returns the first row of the panels beside the card that has this text.
pub fn Run.row_of(self, text: Str) -> Text {
  rows = @screen.lines().filter(line => line.ends_with("│"))
  panels = rows.filter_map(row => row.trim_suffix("│").split_text("│").list().last())
  panels.first_where(row => row.contains(text)) else panic("no row has {text}:\n{@screen}")
}

// Returns the screen from the top of the print dialog on, which leaves out the warnings behind it.
pub fn Run.dialog_text(self) -> Text { @screen.cut_text("╭ Print").1 else "" }

pub fn Run.lists_only(self, names: [Text]) -> Bool {
  app = @editor.app
  app.survey.listed.map(at => app.deck.cards[at].name).sorted() == names.sorted()
}
