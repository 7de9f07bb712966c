// The state of the whole screen: the work, and whatever is open on top of it.
import ./app { App }
import ./folder { DesignFile }
import ./printing { Scope }
import ./template { Kind }

pub type Dialog =
  | help
  | setup
  | card_size
  | back_text
  | print
  | report(Text)
  | new_frame(Kind)
  | frame_column
  | condition_column
  | condition(column: Text)

pub data Editor {
  app: App,
  dialog: Dialog? = none,
  choice: Size = 0,  // in the dialog's menu
  typed: Text = "",  // in the dialog's input
  shows_back: Bool = false,
  print_request: Scope? = none,  // The view sets this, and main does the printing.
  design_file: DesignFile = DesignFile.new(),
  save_problem: Text? = none,
  list_problem: Text? = none,  // why the deck on the screen may not be the one in cards.csv
}

pub fn Editor.open(edit self, take dialog: Dialog, typed: Str = "") {
  @dialog = dialog
  @choice = 0
  @typed = typed
}
