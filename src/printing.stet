// Decides how many of each card to print, and makes the PDF.
import ./app { App }
import ./artwork { Artwork }
import ./deck { Card, Quantity }
import ./history { Status }
import ./layout
import ./pdf
import ./sheets { Setup }
import ./template { Template }

pub type Scope = everything | changed | changed_or_short

table is_included(scope: Scope, status: Status) -> Bool {
  :everything       | _        => true
  _                 | :changed => true
  :changed_or_short | :short   => true
  _                 | _        => false
}

// Returns the number of copies of each card, or none if any card doesn't state one.
pub fn quantities(cards: [Card], statuses: [Status], scope: Scope) -> List<Quantity>? {
  require statuses.size == cards.size
  claim (result is none) == cards.any(card => card.quantity is none)
  claim if result is some(copies) {
    copies.size == cards.size and every at, card in cards {
      match scope {
        :everything => card.quantity == copies[at]
        :changed => if statuses[at] is :changed {
          card.quantity == copies[at]
        } else {
          copies[at] == 0
        }
        :changed_or_short => if statuses[at] is :unchanged {
          copies[at] == 0
        } else {
          card.quantity == copies[at]
        }
      }
    }
  }

  var copies = List<Quantity>()
  for at, card in cards {
    quantity = try card.quantity
    copies.push(if is_included(scope, statuses[at]) { quantity } else { 0 })
  }

  copies
}

fn setup_of(design: Template) -> Setup {
  Setup { card: design.card, paper: design.paper, flip: design.flip }
}

pub fn to_pdf(app: App, copies: [Quantity]) -> List<u8> {
  setup = setup_of(app.design)
  pdf.write(sheets.impose(copies, setup), setup, card => {
    Artwork.of(layout.lay_out(app.design, app.deck.cards[card]))
  })
}

pub fn describe(design: Template, copies: [Quantity]) -> Text {
  total = copies.sum(quantity => Int(quantity))
  sheet_count = total.ceil_div(setup_of(design).cards_per_sheet())
  "{total.with_noun("copy", "copies")} on {sheet_count.with_noun("sheet", "sheets")}"
}
