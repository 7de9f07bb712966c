// The files in a game's folder. No other module touches the disk.
import io
import json
import ./deck { Deck, InvalidList }
import ./ledger { Ledger, SavedLedger }
import ./starter
import ./template { Template }

// The message is for the designer, and names the file.
pub data FileProblem { message: Text }

fn design_file(folder: Path) -> Path { "{folder}/template.json" }
fn history_file(folder: Path) -> Path { "{folder}/printed.json" }

// Two copies of the program would overwrite each other's design.
pub fn lock(folder: Path) -> io.Lock fails FileProblem {
  io.lock("{folder}/", 0s) catch e {
    if e.reason is :busy {
      fail FileProblem { message: "that folder is open in another cardfit" }
    }

    fail FileProblem { message: "can't open the folder: {e.reason}" }
  }
}

pub fn add_sample_list(folder: Path) fails FileProblem {
  {
    io.make_folders(folder)
    io.save_new("{folder}/cards.csv", starter.sample_list)
  } catch e {
    fail FileProblem { message: "can't create cards.csv: {e.reason}" }
  }
}

pub fn read_deck(folder: Path) -> Deck fails FileProblem {
  text = io.read_text("{folder}/cards.csv") catch e {
    problem = "can't read cards.csv: {e.reason}"
    if e.reason is not :not_utf8 { fail FileProblem { message: problem } }
    fail FileProblem { message: "{problem}. Save it as “CSV UTF-8” from your spreadsheet" }
  }

  Deck.parse(text) catch InvalidList(e) {
    fail FileProblem { message: "can't use cards.csv: {e.message}" }
  }
}

// Returns none if the game has no design yet.
pub fn read_design(folder: Path) -> Template? fails FileProblem {
  saved = io.read(design_file(folder)) catch e {
    if e.reason is :missing { return none }
    fail FileProblem { message: "can't read template.json: {e.reason}" }
  }

  json.decode_saved<Template>(saved) catch e {
    fail FileProblem { message: "can't use template.json: {e}" }
  }
}

pub fn save_design(folder: Path, design: Template) fails FileProblem {
  claim never uses files except [io.save]
  claim before io.save(path, _, _) { path == design_file(folder) }

  io.save(design_file(folder), json.pretty(json.encode(design)) + "\n") catch e {
    fail FileProblem { message: "can't save template.json: {e.reason}" }
  }
}

pub fn read_history(folder: Path) -> Ledger fails FileProblem {
  saved = io.read(history_file(folder)) catch e {
    if e.reason is :missing { return Ledger {} }
    fail FileProblem { message: "can't read printed.json: {e.reason}" }
  }

  json.decode_saved<SavedLedger>(saved).ledger() catch e {
    fail FileProblem { message: "can't use printed.json: {e}" }
  }
}

pub fn save_history(folder: Path, printed: Ledger) fails FileProblem {
  claim never uses files except [io.save]
  claim before io.save(path, _, _) { path == history_file(folder) }
  claim if succeeds {
    any io.save(_, saved, _) returned _ { json.spells(saved, SavedLedger.of(printed)) }
  }

  io.save(history_file(folder), json.encode(SavedLedger.of(printed))) catch e {
    fail FileProblem { message: "can't save printed.json: {e.reason}" }
  }
}

// Returns the file's name. Earlier sheets are kept, since they may not have reached the printer
// yet.
pub fn save_sheets(folder: Path, pdf: [u8]) -> Text fails FileProblem {
  claim if succeeds { io.save_new(_, pdf) returned _ }

  {
    numbers = io.list_names(folder).filter_map(name => sheets_number(name))
    number = Int(numbers.max() else 0) + 1
    io.save_new("{folder}/sheets-{number.zero_pad(3)}.pdf", pdf)
    "sheets-{number.zero_pad(3)}.pdf"
  } catch e {
    fail FileProblem { message: "can't save the sheets: {e.reason}" }
  }
}

fn sheets_number(name: Str) -> u32? {
  digits = try name.strip_prefix("sheets-")?.strip_suffix(".pdf")
  u32.of(try digits.to_int())
}
