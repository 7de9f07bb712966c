fn quantities(text: Str) -> List<Quantity?> { Deck.parse(text).cards.map(card => card.quantity) }

test "cells are found by column, whatever its capitals and spaces" {
  deck = Deck.parse("\u{feff}Cost, Title ,Rules\r\n2,Imp,\"Draw, then\ndiscard.\"\r\n")
  expect deck.columns == ["cost", "title", "rules"]
  expect deck.cards[0].name == "Imp" and deck.cards[0].cell("rules") == "Draw, then\ndiscard."
}

test "semicolons and tabs separate cells too" {
  expect Deck.parse("name;cost\nImp;1,5\n").cards[0].cell("cost") == "1,5"
  expect Deck.parse("name\tcost\nImp\t2\n").cards[0].cell("cost") == "2"
}

test "the lines inside a cell aren't taken for rows with another separator" {
  expect quantities("title|quantity|rules\n|0|\",\n,;\"\n|0|\",\n,;\"\n") == [0, 0]
}

test "a list with one column may have any other separator in its text" {
  expect Deck.parse("title\nDraw; discard\nRun; hide\n").cards[0].name == "Draw; discard"
}

test "commas in a column's name don't hide the quantities of a list with semicolons" {
  expect quantities("title;qty;cost, gain, loss, bonus\nImp;2;a, b\nOgre;3;c, d\n") == [2, 3]
}

test "empty rows are skipped, and a short row's other cells are empty" {
  deck = Deck.parse(",\nname,cost\n,\nImp\n,3\n")
  expect deck.cards.map(card => card.label()) == ["Imp", "Row 5"]
  expect deck.cards[0].cell("cost") == ""
}

test "a card is named by the first column if there's no name or title" {
  expect Deck.parse("spell,cost\nZap,1\n").cards[0].name == "Zap"
  expect Deck.parse("qty,spell\n2,Zap\n").cards[0].name == "Zap"
}

test "a quantity is a whole number from 0 to 9999, and is never guessed" {
  expect quantities("name,Qty\na,0\nb, 3 \nc,9999\n") == [0, 3, 9999]
  for cell in ["", "-1", "2.5", "two", "10000", "99999999999999999999"] {
    expect quantities("name,quantity\na,{cell}\n") == [none]
  }
}

test "without a quantity column there's one of each card" {
  expect quantities("name\na\nb\n") == [1, 1]
}

test "a column named quantity wins over one named count" {
  expect quantities("name,count,quantity\na,7,2\n") == [2]
}

test "a list that would lose text is refused" {
  expect Deck.parse("name,rules\nImp,Draw, then discard\n") fails InvalidList {
    message: "row 2 has more cells than there are columns",
  }

  expect Deck.parse("name,Name\na,b\n") fails InvalidList { message: "two columns are named name" }
  expect Deck.parse("name\n\"Imp\n") fails InvalidList { .. }
  expect Deck.parse("") fails InvalidList { .. }
}

test "a comma outside quotes is refused, though the row's last cell is empty" {
  expect Deck.parse("title,rules,notes\nImp,Draw, then discard.,\n") fails InvalidList {
    message: "row 2 has more cells than there are columns",
  }
}

type Piece = word | accent | space | comma | semicolon | tab | bar | quote | line_break

table spelling(piece: Piece) -> Str {
  :word       => "Imp"
  :accent     => "é"
  :space      => " "
  :comma      => ","
  :semicolon  => ";"
  :tab        => "\t"
  :bar        => "|"
  :quote      => "\""
  :line_break => "\n"
}

fn spelled(pieces: [Piece]) -> Text { pieces.map(piece => spelling(piece)).join("") }

type Separator = comma | semicolon | tab | bar

// Some spreadsheets quote every cell, and others only those that need it.
fn saved_cell(text: Str, separator: Str, quotes_all: Bool) -> Text {
  needs_quotes = text.contains(separator) or text.contains("\"") or text.contains("\n")
  if quotes_all or needs_quotes { "\"{text.replace("\"", "\"\"")}\"" } else { text }
}

test "every row, cell and quantity that a spreadsheet saves is read back" (
  rows: List<(List<Piece>, Quantity, List<Piece>)>,
  separated_by: Separator,
  quotes_all: Bool,
  ends_with_cr: Bool,
) {
  separator = [",", ";", "\t", "|"][Int(separated_by)]
  cells: List<List<Text>> =
    rows.map(((title, quantity, rules)) => [spelled(title), "{quantity}", spelled(rules)])

  var list = ["title", "quantity", "rules"].join(separator)
  for row in cells {
    list.add(if ends_with_cr { "\r\n" } else { "\n" })
    list.add(row.map(cell => saved_cell(cell, separator, quotes_all)).join(separator))
  }

  cards = Deck.parse(list).cards
  expect cards.size == rows.size
  for at, card in cards {
    expect card.cell("title") == cells[at][0].trim() and card.cell("rules") == cells[at][2].trim()
    expect card.quantity == rows[at].1
  }
}

test "a separator that's typed into any cell of a saved row never moves text unnoticed" (
  before: List<Bool>,
  after: List<Bool>,
  separated_by: Separator,
) {
  separator = [",", ";", "\t", "|"][Int(separated_by)]
  are_filled = [true] + before + [true] + after
  header = List.filled_by(are_filled.size, at => "column {at}").join(separator)
  var cells = are_filled.map(is_filled => Text(if is_filled { "Imp" } else { "" }))
  saved = "{header}\n{cells.join(separator)}\n"
  expect Deck.parse(saved).cards.size == 1

  cells[1 + before.size] = "Draw{separator} then discard."
  expect Deck.parse("{saved}{cells.join(separator)}\n") fails InvalidList {
    message: "row 3 has more cells than there are columns",
  }
}

test "a list is read back whatever its other columns are called, and however few it has" (
  names: List<List<Piece>>,
  rows: List<List<Piece>>,
  separated_by: Separator,
  quotes_all: Bool,
) {
  // A list with one column has no separator to show, so it's saved as if it had commas.
  separator = if names.is_empty() { "," } else { [",", ";", "\t", "|"][Int(separated_by)] }
  columns =
    [Text("title")] + List.filled_by(names.size, at => "a{spelled(names[at]).lower_ascii()}{at}")
  texts = rows.map(pieces => "a{spelled(pieces)}z")

  var list = columns.map(column => saved_cell(column, separator, quotes_all)).join(separator)
  for text in texts {
    list.add("\n" + columns.map(_ => saved_cell(text, separator, quotes_all)).join(separator))
  }

  deck = Deck.parse(list)
  expect deck.columns == columns
  for column in columns {
    expect deck.cards.map(card => Text(card.cell(column))) == texts
  }
}
