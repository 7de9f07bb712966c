// The files in a game's folder. No other module touches the disk.
import file_changes { Snapshot }
import io
import json
import ./deck { Deck, InvalidList }
import ./ledger { Ledger }
import ./saved_ledger { SavedLedger }
import ./starter
import ./template { Template }

// The message is for the designer, and names the file.
pub data FileProblem { message: Text }

fn design_path(folder: Path) -> Path { "{folder}/template.json" }
fn ledger_path(folder: Path) -> Path { "{folder}/printed.json" }

// Two copies of the program would overwrite each other's design.
pub fn lock(folder: Path) -> io.Lock fails FileProblem {
  io.lock("{folder}/", 0s) catch e {
    if e.reason is :busy {
      fail FileProblem { message: "that folder is open in another cardfit" }
    }

    fail FileProblem { message: "can't open the folder: {e.reason}" }
  }
}

pub fn add_sample_list(folder: Path) fails FileProblem {
  {
    io.make_folders(folder)
    io.save_new("{folder}/cards.csv", starter.sample_list)
  } catch e {
    fail FileProblem { message: "can't create cards.csv: {e.reason}" }
  }
}

pub fn read_deck(folder: Path) -> Deck fails FileProblem {
  text = io.read_text("{folder}/cards.csv") catch e {
    problem = "can't read cards.csv: {e.reason}"
    if e.reason is not :not_utf8 { fail FileProblem { message: problem } }
    fail FileProblem { message: "{problem}. Save it as “CSV UTF-8” from your spreadsheet" }
  }

  Deck.parse(text) catch InvalidList(e) {
    fail FileProblem { message: "can't use cards.csv: {e.message}" }
  }
}

// What the program knows of template.json, which something else may replace at any time.
pub type DesignFile {
  pub readonly design: Template? = none,   // none if there's no file, or it's been found replaced
  contents: List<u8>? = none,              // what was last read, saved or copied
  pub readonly latest_copy: Text? = none,  // the name of the last copy that was kept
}

pub fn DesignFile.new() -> DesignFile { DesignFile {} }

pub fn read_design(folder: Path) -> DesignFile fails FileProblem {
  contents = io.read(design_path(folder)) catch e {
    if e.reason is :missing { return DesignFile {} }
    fail FileProblem { message: "can't read template.json: {e.reason}" }
  }

  design = json.decode_saved<Template>(contents) catch e {
    fail FileProblem { message: "can't use template.json: {e}" }
  }

  DesignFile { design, contents }
}

// A file that can't be looked at isn't taken to be missing.
pub fn DesignFile.forget_if_missing(edit self, folder: Path) {
  found = io.stat(design_path(folder)) catch _ { return }
  if found is none { @design = none }
}

pub fn DesignFile.save(edit self, folder: Path, design: Template) fails FileProblem {
  claim never uses files except [files.read, io.save_new, Snapshot.replace_if_unchanged]

  // Whatever it saves over is what it already knew of, or has just been copied.
  claim before Snapshot.replace_if_unchanged(found, path, _, _) {
    path == design_path(folder)
      and (found.bytes is none
        or found.bytes == old @contents
        or any io.save_new(_, kept, _) returned _ { found.bytes == kept })
  }

  found = snapshot_of(design_path(folder)) catch e {
    fail FileProblem { message: "can't save template.json: {e.reason}" }
  }

  if found.bytes is some(arrival) and found.bytes != @contents {
    @design = none
    @latest_copy = save_numbered(folder, "template", "json", arrival) catch e {
      fail FileProblem {
        message: "can't save template.json, since a copy can't be kept: {e.reason}",
      }
    }

    @contents = arrival
  }

  // This fails if yet another file has arrived meanwhile.
  contents = (json.pretty(json.encode(design)) + "\n").into_bytes()
  found.replace_if_unchanged(design_path(folder), contents) catch e {
    fail FileProblem { message: "can't save template.json: {e.reason}" }
  }

  (@design, @contents) = (design, contents)
}

// Reading a named pipe would wait for good.
fn snapshot_of(path: Path) -> Snapshot {
  if io.stat(path) is some(found) and found.kind is not (:file | :folder) {
    fail io.error(path, :not_file)
  }

  file_changes.snapshot(path)
}

pub fn read_ledger(folder: Path) -> SavedLedger fails FileProblem {
  saved = io.read(ledger_path(folder)) catch e {
    if e.reason is :missing { return SavedLedger {} }
    fail FileProblem { message: "can't read printed.json: {e.reason}" }
  }

  json.decode_saved<SavedLedger>(saved) catch e {
    fail FileProblem { message: "can't use printed.json: {e}" }
  }
}

pub fn save_ledger(folder: Path, printed: Ledger) fails FileProblem {
  claim never uses files except [io.save]
  claim before io.save(path, _, _) { path == ledger_path(folder) }
  claim if succeeds {
    any io.save(_, saved, _) returned _ { json.spells(saved, SavedLedger.of(printed)) }
  }

  io.save(ledger_path(folder), json.encode(SavedLedger.of(printed))) catch e {
    fail FileProblem { message: "can't save printed.json: {e.reason}" }
  }
}

// Returns the file's name. Earlier sheets are kept, since they may not have reached the printer
// yet.
pub fn save_sheets(folder: Path, pdf: [u8]) -> Text fails FileProblem {
  claim if succeeds { io.save_new(_, pdf) returned _ }

  save_numbered(folder, "sheets", "pdf", pdf) catch e {
    fail FileProblem { message: "can't save the sheets: {e.reason}" }
  }
}

// Saves a new file such as sheets-004.pdf, with a higher number than any like it, and returns its
// name.
fn save_numbered(folder: Path, stem: Str, extension: Str, contents: [u8]) -> Text {
  numbers = io.list_names(folder).filter_map(name => {
    digits = try name.strip_prefix("{stem}-")?.strip_suffix(".{extension}")
    u32.of(try digits.to_int())
  })

  name = "{stem}-{(Int(numbers.max() else 0) + 1).zero_pad(3)}.{extension}"
  io.save_new("{folder}/{name}", contents)
  name
}
