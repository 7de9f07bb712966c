// cardfit FOLDER
//
// Designs one card face for the cards in FOLDER/cards.csv, and prints them.
import cli
import io
import screen_io { ScreenIo }
import system
import terminal
import extra/term_ui as ui
import ./app { App }
import ./editor { Editor }
import ./folder
import ./starter
import ./view

// Designs and prints the cards that FOLDER/cards.csv lists.
data Options { folder: cli.File }

Options is cli.Cli { folder as "FOLDER" }

// How long the program has to finish after a signal such as SIGTERM.
const time_to_stop = 5s

// Takes over the terminal, runs the view until it ends, and then puts the terminal back.
fn run_on_screen(edit editor: Editor) -> ui.Ending {
  (ending, received) = terminal.full_screen(time_to_stop, screen => with ScreenIo = screen.io() {
    ui.run(edit editor, (edit draft, edit provider) => with ui.View = edit provider {
      view.show(edit draft)
    })
  })

  // If a signal stopped the program, it exits by that signal once main has returned.
  if received is some(signal) { Signals.exit_with_signal(signal) }
  ending
}

fn main() -> u8 {
  options = cli.read<Options>("cardfit") catch e { return cli.report(e) }
  deck = folder.read_deck(options.folder.path()) catch e {
    return io.report(1, "cardfit: {system.unquoted_line(e.message)}")
  }

  var editor = Editor { app: App.new(deck, starter.design_for(deck.columns)) }
  ending = run_on_screen(edit editor) catch e {
    return io.report(1, "cardfit: can't use the terminal: {e}")
  }

  match ending {
    :quit => 0
    :interrupted => 130  // as a shell reports Ctrl-C
  }
}
