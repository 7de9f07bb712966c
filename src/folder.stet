// The files in a game's folder. No other module touches the disk.
import io
import ./deck { Deck, InvalidList }

// The message is for the designer, and names the file.
pub data FileProblem { message: Text }

pub fn read_deck(folder: Path) -> Deck fails FileProblem {
  text = io.read_text("{folder}/cards.csv") catch e {
    fail FileProblem { message: "can't read cards.csv: {e.reason}" }
  }

  Deck.parse(text) catch InvalidList(e) {
    fail FileProblem { message: "can't use cards.csv: {e.message}" }
  }
}
