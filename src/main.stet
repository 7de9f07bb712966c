// cardfit FOLDER
//
// Designs one card face for the cards in FOLDER/cards.csv, and prints them.
import cli
import io
import json
import screen_io { ScreenIo }
import system
import terminal
import extra/term_ui as ui
import ./app { App }
import ./editor { Editor }
import ./folder { DesignFile, FileProblem }
import ./panels
import ./sync
import ./view

// The design and the note of what's printed are the only files that are ever replaced. Any other is
// saved under a name that's free, so the card list and earlier sheets are safe.
claim never uses files except [
  files.read,
  io.lock,
  io.make_folders,
  io.save_new,
  DesignFile.save,
  folder.save_ledger,
]

// Only a printing notes cards as printed, whether on the disk or on the screen.
claim never uses folder.save_ledger except [sync.save_printing]
claim never uses App.note_printing except [sync.save_printing]
claim never uses App.new except [sync.open]

// Designs and prints the cards that FOLDER/cards.csv lists.
data Options {
  folder: cli.File,
  sample: Bool,  // start FOLDER with a sample card list
}

Options is cli.Cli { folder as "FOLDER" }

// How long the program has to finish after a signal such as SIGTERM.
const time_to_stop = 5s

const sync_interval = 500ms

fn keep_in_step(path: Path, edit editor: Editor) {
  if editor.print_request.take() is some(scope) { sync.print(path, edit editor, scope) }
  if ui.every("sync", sync_interval) {
    sync.save_design(path, edit editor)
    sync.reload_list(path, edit editor)
  }
}

// Takes over the terminal, runs the view until it ends, and then puts the terminal back.
fn run_on_screen(path: Path, edit editor: Editor) -> ui.Ending {
  (ending, received) = terminal.full_screen(time_to_stop, screen => with ScreenIo = screen.io() {
    // A new game's first design isn't a change of hers, so it mustn't wait to replace one that
    // arrives.
    sync.save_design(path, edit editor)
    ui.run(edit editor, (edit draft, edit provider) => with ui.View = edit provider {
      view.show(edit draft)
      keep_in_step(path, edit draft)
    })
  })

  // If a signal stopped the program, it exits by that signal once main has returned.
  if received is some(signal) { Signals.exit_with_signal(signal) }
  ending
}

fn run(options: Options) -> u8 fails FileProblem {
  path = options.folder.path()
  if options.sample { folder.add_sample_list(path) }
  _lock = folder.lock(path)
  var editor = sync.open(path)
  ending = run_on_screen(path, edit editor) catch e {
    return io.report(1, "cardfit: can't use the terminal: {e}")
  }

  copy_on_screen = editor.design_file.latest_copy
  sync.close(path, edit editor)
  if editor.design_file.latest_copy is some(name) and name != copy_on_screen {
    Console.print(panels.copy_notice(name))
  }

  if editor.save_problem is some(problem) {
    Console.print(json.encode(editor.app.design))
    fail FileProblem { message: "{problem}, so it's printed above" }
  }

  match ending {
    :quit => 0
    :interrupted => 130  // as a shell reports Ctrl-C
  }
}

fn main() -> u8 {
  options = cli.read<Options>("cardfit") catch e { return cli.report(e) }
  run(options) catch e { io.report(1, "cardfit: {system.unquoted_line(e.message)}") }
}
