// Finds the frames that depend on a value that no card has, as happens when a type is renamed, and
// the cards with text in a column with no name, as happens with a comma outside quotes.
import ./condition { Condition }
import ./deck { Card }
import ./template { Frame, Template }

// `is_hidden` is true if no card shows the frame, and false if every card does.
pub data Stranded { frame: Text, column: Text, value: Text, is_hidden: Bool }

pub type Warning = stranded(Stranded) | unnamed_text(card: Text)

// Says that the frame's condition names a value in one of the list's columns, and yet gives the
// same answer as for a card without that value, all through the deck.
pub spec fn is_stranded(frame: Frame, cards: [Card]) -> Bool {
  match frame.condition {
    :equals(column, _) => (any card in cards { card.cells.has(column) })
      and every card in cards { not frame.condition.holds_for(card) }
    :differs(column, _) => (any card in cards { card.cells.has(column) })
      and every card in cards { frame.condition.holds_for(card) }
    else => false
  }
}

pub fn find(design: Template, cards: [Card]) -> List<Warning> {
  claim every found in find_stranded(design, cards) { result.has(:stranded(found)) }
  claim every card in cards {
    not card.has_unnamed_text or result.has(:unnamed_text(card.label()))
  }

  claim result.size
    == find_stranded(design, cards).size + cards.count(card => card.has_unnamed_text)
  claim every warning in result {
    match warning {
      :stranded(found) => find_stranded(design, cards).has(found)
      :unnamed_text(label) => any card in cards { card.has_unnamed_text and card.label() == label }
    }
  }

  slipped = cards.filter(card => card.has_unnamed_text)
  find_stranded(design, cards).map(found => Warning.stranded(found))
    + slipped.map(card => Warning.unnamed_text(card.label()))
}

fn find_stranded(design: Template, cards: [Card]) -> List<Stranded> {
  claim result.size == design.frames.count(frame => is_stranded(frame, cards))
  claim every frame in design.frames {
    not is_stranded(frame, cards) or any warning in result { warning.is_about(frame) }
  }

  claim every warning in result {
    any frame in design.frames { is_stranded(frame, cards) and warning.is_about(frame) }
  }

  design.frames.filter_map(frame => warning_for(frame, cards))
}

spec fn Stranded.is_about(self, frame: Frame) -> Bool {
  @frame == frame.column and match frame.condition {
    :equals(column, value) => @column == column and @value == value and @is_hidden
    :differs(column, value) => @column == column and @value == value and not @is_hidden
    else => false
  }
}

fn warning_for(frame: Frame, cards: [Card]) -> Stranded? {
  claim (result is not none) == is_stranded(frame, cards)
  claim if result is some(warning) { warning.is_about(frame) }

  (:equals(column, value) | :differs(column, value)) = frame.condition else return none

  // A column that the list lacks is a problem of each card instead.
  if not cards.any(card => card.cells.has(column)) { return none }

  has_value = Condition.equals(column, value)
  if cards.any(card => has_value.holds_for(card)) { return none }
  Stranded { frame: frame.column, column, value, is_hidden: frame.condition is :equals(_, _) }
}

pub fn Warning.describe(self) -> Text {
  match self {
    :stranded(found) => found.describe()
    :unnamed_text(card) => "⚠ {card} has text in a column with no name"
  }
}

// The value comes last, since it may be too long for the screen.
fn Stranded.describe(self) -> Text {
  cards = if @is_hidden { "no card" } else { "every card" }
  "⚠ {@frame} shows on {cards}, since no card's {@column} is “{@value}”"
}
