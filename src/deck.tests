fn quantities(text: Str) -> List<Quantity?> { Deck.parse(text).cards.map(card => card.quantity) }

test "cells are found by column, whatever its capitals and spaces" {
  deck = Deck.parse("\u{feff}Cost, Title ,Rules\r\n2,Imp,\"Draw, then\ndiscard.\"\r\n")
  expect deck.columns == ["cost", "title", "rules"]
  expect deck.cards[0].name == "Imp" and deck.cards[0].cell("rules") == "Draw, then\ndiscard."
}

test "semicolons and tabs separate cells too" {
  expect Deck.parse("name;cost\nImp;1,5\n").cards[0].cell("cost") == "1,5"
  expect Deck.parse("name\tcost\nImp\t2\n").cards[0].cell("cost") == "2"
}

test "empty rows are skipped, and a short row's other cells are empty" {
  deck = Deck.parse(",\nname,cost\n,\nImp\n,3\n")
  expect deck.cards.map(card => card.label()) == ["Imp", "Row 5"]
  expect deck.cards[0].cell("cost") == ""
}

test "a card is named by the first column if there's no name or title" {
  expect Deck.parse("spell,cost\nZap,1\n").cards[0].name == "Zap"
}

test "a quantity is a whole number from 0 to 9999, and is never guessed" {
  expect quantities("name,Qty\na,0\nb, 3 \nc,9999\n") == [0, 3, 9999]
  for cell in ["", "-1", "2.5", "two", "10000", "99999999999999999999"] {
    expect quantities("name,quantity\na,{cell}\n") == [none]
  }
}

test "without a quantity column there's one of each card" {
  expect quantities("name\na\nb\n") == [1, 1]
}

test "a column named quantity wins over one named count" {
  expect quantities("name,count,quantity\na,7,2\n") == [2]
}

test "a list that would lose text is refused" {
  expect Deck.parse("name,rules\nImp,Draw, then discard\n") fails InvalidList {
    message: "row 2 has more cells than there are columns",
  }

  expect Deck.parse("name,Name\na,b\n") fails InvalidList { message: "two columns are named name" }
  expect Deck.parse("name\n\"Imp\n") fails InvalidList { .. }
  expect Deck.parse("") fails InvalidList { .. }
}
