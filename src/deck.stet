// The designer's card list, which she keeps in a spreadsheet and saves as CSV.
import csv
import unicode

// Far more than any game needs, and it keeps a slip of the finger from filling the disk.
pub const max_quantity = 9999

pub type Quantity = Int where 0 <= it <= max_quantity

const separators: List<csv.Separator> = [',', ';', '\t', '|']

// The first of these columns that the list has is the one that's used.
const name_columns = ["name", "title"]
const quantity_columns = ["quantity", "qty", "copies", "count"]

pub data Card {
  name: Text,
  row: Size,                       // as a spreadsheet numbers it
  quantity: Quantity?,             // none if the cell doesn't state one
  cells: Map<Text, Text>,          // by column
  has_unnamed_text: Bool = false,  // in a column with no name, so that `cells` lacks it
}

// Column names are in lower case, so that a frame stays tied to one whose capitals change.
pub data Deck { columns: List<Text> = [], cards: List<Card> = [] }

pub data InvalidList { message: Text }

pub fn Deck.parse(text: Str) -> Deck fails InvalidList {
  var reader = csv.reader(text, separator_of(text))
  if not next_row(edit reader) {
    fail InvalidList { message: "it has no row of column names" }
  }

  headings = reader.row.map(heading => column_name(heading))
  var deck = Deck {}
  for heading in headings.filter(heading => not heading.is_empty()) {
    if deck.columns.has(heading) {
      fail InvalidList { message: "two columns are named {heading}" }
    }

    deck.columns.push(heading)
  }

  while next_row(edit reader) {
    deck.cards.push(deck.read_card(headings, reader.row, reader.row_number))
  }

  deck
}

// The separator has to split the row of column names. If several do, it's the one that sets apart a
// name or a quantity column. The guess only breaks ties, since the cells' text can mislead it.
fn separator_of(text: Str) -> csv.Separator {
  guess = csv.guess_separator(text)
  var best: csv.Separator = ',', best_rank = (0, false, 0)
  for separator in separators {
    var reader = csv.reader(text, separator)
    has_header = next_row(edit reader) catch _ { false }
    if not has_header or reader.row.size < 2 { continue }
    known_count = reader.row.count(heading => is_known_column(column_name(heading)))
    rank = (known_count, separator == guess, reader.row.size)
    if rank > best_rank { (best, best_rank) = (separator, rank) }
  }

  best
}

fn column_name(heading: Str) -> Text { unicode.lower(unicode.trim(heading)) }
fn is_known_column(name: Str) -> Bool { name_columns.has(name) or quantity_columns.has(name) }

// Skips rows of empty cells, which spreadsheets often save.
fn next_row(edit reader: csv.Reader) -> Bool {
  loop {
    has_row = reader.next() catch e { fail InvalidList { message: "{e}" } }
    if not has_row or not reader.row.all(cell => cell.is_blank()) { return has_row }
  }
}

fn Deck.read_card(self, headings: [Text], values: [Text], row: Size) -> Card {
  // This usually means a comma outside quotes, which moves the end of a text into the next column.
  // The extra cell is then the row's last, so it may well be empty.
  if values.size > headings.size {
    fail InvalidList { message: "row {row} has more cells than there are columns" }
  }

  var card = Card { name: "", row, quantity: 1, cells: Map() }
  for at, heading in headings {
    cell = unicode.trim(values.get(at) else "")
    if not heading.is_empty() {
      card.cells[heading] = cell
    } else if not cell.is_empty() {
      card.has_unnamed_text = true
    }
  }

  if @quantity_column() is some(column) { card.quantity = parse_quantity(card.cell(column)) }
  card.name = card.cell(@name_column() else "").words().list().join(" ")
  card
}

fn parse_quantity(text: Str) -> Quantity? { Quantity.of(try text.to_int()) }

fn Deck.first_column_of(self, names: [Str]) -> Text? {
  for name in names {
    if @columns.any(column => column == name) { return name }
  }

  none
}

// A quantity is never a name, or a card would seem to be another one when its quantity changed.
fn Deck.name_column(self) -> Text? {
  @first_column_of(name_columns) else @columns.first_where(column => column != @quantity_column())
}

// Without such a column, each card prints once.
pub fn Deck.quantity_column(self) -> Text? { @first_column_of(quantity_columns) }

// A column that the list doesn't have reads as empty.
pub fn Card.cell(self, column: Str) -> Str { @cells.get(column) else "" }

pub fn Card.label(self) -> Text {
  if @name.is_empty() { "Row {@row}" } else { @name }
}
