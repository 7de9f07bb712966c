import ./history { Identity }

type Few = Int where 0 <= it <= 2

data Row { name: Int, face: Int, back: Int, quantity: Quantity }

fn Row.look(self, sides: Sides) -> Text {
  if sides.has_backs() { "{@face}/{@back}" } else { "{@face}" }
}

fn cards_with(rows: [Row], sides: Sides) -> List<Current> {
  rows.map(row => Current {
    identity: Identity { name: "{row.name}", look: row.look(sides) },
    quantity: row.quantity,
  })
}

fn deck_of(rows: [Row]) -> CurrentDeck {
  CurrentDeck {
    with_backs: cards_with(rows, :faces_and_backs),
    without_backs: cards_with(rows, :faces_only),
  }
}

fn Ledger.marks(self, rows: [Row], sides: Sides) -> List<Status> { @statuses(deck_of(rows), sides) }

fn Ledger.print(edit self, rows: [Row], sides: Sides, copies: [Quantity]) {
  self = @after_printing(deck_of(rows), sides, copies)
}

// What was last printed of a card.
data Paper { face: Int, back: Int? }

fn Paper.serves_as(self, row: Row, sides: Sides) -> Bool {
  @face == row.face and (sides is :faces_only or @back == row.back)
}

// Each of three cards has its own name and faces. At each playtest it has a version of its face and
// of its back, and a quantity.
test "a card is changed just when a side that prints isn't as it was when last printed" (
  playtests: List<([(Few, Few, Few); 3], Sides, Bool)>,
) {
  var ledger = Ledger {}, on_paper: List<Paper?> = [none, none, none]
  for (versions, chosen, prints_all) in playtests {
    rows = List.filled_by(3, at => {
      (face, back, quantity) = versions[at]
      Row { name: at, face: 10 * at + face, back, quantity }
    })

    for sides in Sides.all {
      for at, status in ledger.marks(rows, sides) {
        expect (status is not :changed) == (on_paper[at]?.serves_as(rows[at], sides) else false)
      }
    }

    statuses = ledger.marks(rows, chosen)
    var copies = List<Quantity>()
    for at, row in rows {
      copies.push(if prints_all or statuses[at] is :changed { row.quantity } else { 0 })
      back = if chosen is :faces_only { none } else { row.back }
      if copies[at] > 0 { on_paper[at] = Paper { face: row.face, back } }
    }

    ledger.print(rows, chosen, copies)
  }
}

// Here rows may share names, faces and backs.
test "printing what's changed or short leaves her a whole deck, with backs if she wants them" (
  playtests: List<(List<(Few, Few, Few, Few)>, Sides)>,
) {
  var ledger = Ledger {}, box = List<Paper>()
  for (list, sides) in playtests {
    rows = list.map(((name, face, back, quantity)) => Row { name, face, back, quantity })
    statuses = ledger.marks(rows, sides)
    var copies = List<Quantity>()
    for at, row in rows {
      copies.push(if statuses[at] is :unchanged { 0 } else { row.quantity })
      back = if sides is :faces_only { none } else { row.back }
      box.grow_by(copies[at], Paper { face: row.face, back })
    }

    ledger.print(rows, sides, copies)
    for at, status in ledger.marks(rows, sides) {
      alike = rows.filter(row => row.look(sides) == rows[at].look(sides))
      expect box.count(paper => paper.serves_as(rows[at], sides))
        >= alike.sum(row => Int(row.quantity))
      expect status is :unchanged or rows[at].quantity == 0
    }
  }
}

test "cards that differ only in their backs share their copies with faces only" {
  var ledger = Ledger {}
  (first, second) =
    (Row { name: 1, face: 1, back: 1, quantity: 2 }, Row { name: 2, face: 1, back: 2, quantity: 2 })
  ledger.print([first, second], :faces_and_backs, [2, 2])
  merged = [Row { ..first, quantity: 4 }]
  expect ledger.marks(merged, :faces_only) == [:unchanged]
  expect ledger.marks(merged, :faces_and_backs) == [:short]
}

type Two = Int where 0 <= it <= 1

// Each of three rows keeps its name, which others may share. At each playtest one row is edited,
// and she may print.
test "a row that was last printed without its back is changed, whatever the other rows are" (
  names: [Two; 3],
  playtests: List<(Few, Two, Two, Two, Sides?, Bool)>,
) {
  var rows = List.filled_by(3, at => Row { name: names[at], face: 0, back: 0, quantity: at % 2 })
  var ledger = Ledger {}, lacks_back = [false; 3], earlier = List<(Int, Identity)>()
  for (edited, face, back, quantity, printing, prints_all) in playtests {
    rows[edited] = Row { ..rows[edited], face, back, quantity }
    if printing is some(sides) {
      statuses = ledger.marks(rows, sides)
      copies: List<Quantity> = List.filled_by(3, at => {
        if prints_all or statuses[at] is not :unchanged { rows[at].quantity } else { 0 }
      })

      ledger.print(rows, sides, copies)
      for at in 0..3 {
        if copies[at] > 0 { lacks_back[at] = sides is :faces_only }
      }
    }

    now = cards_with(rows, :faces_and_backs).map(card => card.identity)
    for at, status in ledger.marks(rows, :faces_and_backs) {
      // Rows that share a name can't be told apart, so one may be taken for what another was, or
      // count as printed along with another.
      is_taken_for_another =
        earlier.any(((row, was)) => row != at and was == now[at] and now[row] != was)
      is_along = printing == :faces_and_backs
        and rows[at].quantity == 0
        and rows.has(Row { ..rows[at], quantity: 1 })
      if is_taken_for_another or is_along { lacks_back[at] = false }
      expect status is :changed or not lacks_back[at]
      if printing is not none { earlier.push((at, now[at])) }
    }
  }
}

// Returns the marks with backs, after she prints two rows with backs, and then sets the second
// aside and prints the first without.
fn marks_after_sleeving(first: Row, second: Row, later: [Row]) -> List<Status> {
  var ledger = Ledger {}
  ledger.print([first, second], :faces_and_backs, [1, 1])
  ledger.print([first, Row { ..second, quantity: 0 }], :faces_only, [1, 0])
  ledger.marks(later, :faces_and_backs)
}

const gold = Row { name: 1, face: 1, back: 1, quantity: 1 }

test "a card that's set aside keeps its back, unless a row with its name and look is printed" {
  other = each(Row { ..gold, name: 2 }, Row { ..gold, face: 2 }, Row { ..gold, back: 2 })
  expect marks_after_sleeving(gold, other, [gold, other]) == [:changed, :unchanged]
  expect marks_after_sleeving(gold, gold, [gold]) == [:changed]
}

test "a card that needs its back doesn't take that of one that's set aside" {
  edited = Row { name: 2, face: 2, back: 1, quantity: 0 }
  expect marks_after_sleeving(gold, Row { ..gold, name: 2 }, [gold, edited])[0] is :changed
  expect marks_after_sleeving(Row { ..gold, back: 2 }, gold, [gold, Row { ..gold, quantity: 0 }])[0]
    is :changed
}

// Here rows may share names, faces and backs, and she prints all, the changed or the marked ones.
test "choosing faces only changes no card, and marks none if none had a mark" (
  playtests: List<(List<(Few, Two, Two, Few)>, Sides, Few)>,
) {
  var ledger = Ledger {}
  for (list, sides, scope) in playtests {
    rows =
      list.first_items(4).map(((name, face, back, quantity)) => Row { name, face, back, quantity })
    expect_no_new_marks(ledger, rows)
    statuses = ledger.marks(rows, sides)
    copies: List<Quantity> = List.filled_by(rows.size, at => if Int(statuses[at]) >= scope {
      rows[at].quantity
    } else {
      0
    })

    ledger.print(rows, sides, copies)
    expect_no_new_marks(ledger, rows)
  }
}

fn expect_no_new_marks(ledger: Ledger, rows: [Row]) {
  with_backs = ledger.marks(rows, :faces_and_backs)
  for at, status in ledger.marks(rows, :faces_only) {
    expect status is not :changed or with_backs[at] is :changed
    expect status is :unchanged or with_backs.any(other => other is not :unchanged)
  }
}
