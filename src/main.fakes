// A fake terminal, and a fake disk with a small game in the folder `game`, for the tests that run
// the real main. Time is simulated, so waiting takes no time.
import sockets { FakeSignals }
import system { FakeDisk, FakeEnv, FakeLog, FakeStdin, FakeStdout }
import tasks
import unix { FakeTerminal }
import ./starter

pub const sample: Text = starter.sample_list.utf8_lossy()

// The list that the game starts with.
pub const imp_and_ogre: Text = "title,quantity,rules\nImp,2,Draw.\nOgre,1,Smash.\n"

fn disk_with_game() -> FakeDisk {
  var disk = FakeDisk.new()
  disk.files["game/cards.csv"] = copy imp_and_ogre.bytes
  disk
}

with Env = FakeEnv { vars: Map(), arguments: ["game"] },
  Fs, Disk, FileInfo, FileControl = disk_with_game(),
  Log = FakeLog.new(),
  Signals = FakeSignals.new(),
  Stdin = FakeStdin { input: [], stays_open: true },
  Stdout, Console = FakeStdout.new(),
  Terminal = FakeTerminal.new()

pub fn run_with_keys(keys: Str) -> u8 {
  run_as_written()  // If a key were lost, the program would rightly keep running.
  Stdin.after(1s, keys)
  main()
}

// Opens the deck setup, presses the keys there and closes it, and then goes on with other keys.
pub fn run_after_setup(setup_keys: Str, keys: Str) -> u8 {
  Stdin.after(500ms, "d{setup_keys}\x1b")
  run_with_keys(keys)
}

// Runs the program, and after a delay does something else beside it. Keys have to make it quit.
pub fn run_beside(delay: Duration, other: concurrent fn() fails io.Error | FileProblem) -> u8 {
  run_as_written()
  (code, _) = tasks.all(
    () => main(),
    () => {
      _ = tasks.sleep(delay)
      other()
    },
  )

  code
}

pub fn write_file(name: Str, contents: [u8]) { Fs.files["game/{name}"] = copy contents }
pub fn write_list(list: [u8]) { write_file("cards.csv", list) }

// Returns how many sides of cards are placed on each page of a PDF, or none if there's no such
// file.
pub fn pages_in(name: Str) -> List<Int>? {
  pieces = (try Fs.files.get("game/{name}")).utf8_lossy().split_text("/MediaBox").list()
  pieces[..pieces.size - 1].map(piece => piece.count(" Do Q"))
}

// Returns the cards that have a mark when the game is next opened, as in "* Imp" or "+ Ogre".
pub fn marks() -> List<Text> {
  app = sync.open("game").app
  var marked = List<Text>()
  for at, status in app.statuses() {
    match status {
      :changed => marked.push("* {app.deck.cards[at].name}")
      :short => marked.push("+ {app.deck.cards[at].name}")
      :unchanged => {}
    }
  }

  marked
}
