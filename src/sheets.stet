// Arranges cards on sheets of paper, with each card's back behind its face.
import ./deck { Quantity }
import ./geometry { Rect, micrometers_per_mm }
import ./paper { Flip, Paper }
import ./template { CardSize }

// Home printers can't reach the edge of the paper.
const margin = 7 * micrometers_per_mm

// One side of one copy of a card, as seen by someone who is looking at that side of the sheet.
pub data Place { card: Size, rect: Rect, is_upside_down: Bool }

pub data Sheet { front: List<Place>, back: List<Place> }

pub data Setup { card: CardSize, paper: Paper, flip: Flip }

// Turning the sheet over about its long edge swaps left and right, and about its short edge swaps
// top and bottom. Either way, the top of the back has to be behind the top of the face.
spec fn is_behind(back: Place, face: Place, setup: Setup) -> Bool {
  back.card == face.card and not face.is_upside_down and match setup.flip {
    :long_edge => not back.is_upside_down
      and back.rect.left == setup.paper.width - face.rect.right
      and back.rect.right == setup.paper.width - face.rect.left
      and back.rect.top == face.rect.top
      and back.rect.bottom == face.rect.bottom
    :short_edge => back.is_upside_down
      and back.rect.top == setup.paper.height - face.rect.bottom
      and back.rect.bottom == setup.paper.height - face.rect.top
      and back.rect.left == face.rect.left
      and back.rect.right == face.rect.right
  }
}

// The card is its full size, and at least 7 mm from each edge of the paper.
spec fn is_printable(rect: Rect, setup: Setup) -> Bool {
  rect.right - rect.left == 1000 * setup.card.width
    and rect.bottom - rect.top == 1000 * setup.card.height
    and 7000 <= rect.left
    and 7000 <= rect.top
    and rect.right <= setup.paper.width - 7000
    and rect.bottom <= setup.paper.height - 7000
}

pub spec fn is_sound(sheet: Sheet, setup: Setup) -> Bool {
  sheet.back.size == sheet.front.size
    and (every at, face in sheet.front {
      is_printable(face.rect, setup) and is_behind(sheet.back[at], face, setup)
    })
    and every at, face in sheet.front {
      every other in 0..at { are_apart(sheet.front[other].rect, face.rect) }
    }
}

spec fn are_apart(a: Rect, b: Rect) -> Bool {
  a.right <= b.left or b.right <= a.left or a.bottom <= b.top or b.bottom <= a.top
}

pub spec fn cards_on(sheets: [Sheet]) -> [Size] {
  sheets.flat_map(sheet => sheet.front.map(face => face.card))
}

// `quantities` says how many copies of each card to print.
pub fn impose(quantities: [Quantity], setup: Setup) -> List<Sheet> {
  claim every card, quantity in quantities {
    cards_on(result).count(each => each == card) == quantity
  }

  claim every card in cards_on(result) { card < quantities.size }
  claim every sheet in result { is_sound(sheet, setup) }

  copies = deal(quantities)
  var sheets = List<Sheet>(), placed: Size = 0
  while placed < copies.size {
    invariant placed <= copies.size and cards_on(sheets) == copies[..placed]

    end = min(placed + setup.cards_per_sheet(), copies.size)
    sheets.push(setup.sheet_of(copies[placed..end]))
    placed = end
  }

  sheets
}

fn deal(quantities: [Quantity]) -> List<Size> {
  claim every card, quantity in quantities { result.count(each => each == card) == quantity }
  claim every card in result { card < quantities.size }

  var copies = List<Size>()
  for card, quantity in quantities {
    // Only earlier cards have been dealt.
    invariant every each in copies { each < card }

    // Each of those has its full quantity.
    invariant every done in 0..card { copies.count(each => each == done) == quantities[done] }

    copies.append(List.filled(quantity, card))
  }

  copies
}

fn Setup.columns(self) -> Int {
  (@paper.width - 2 * margin) / (@card.width * micrometers_per_mm)
}

fn Setup.rows(self) -> Int {
  (@paper.height - 2 * margin) / (@card.height * micrometers_per_mm)
}

pub fn Setup.cards_per_sheet(self) -> Int { @columns() * @rows() }

fn Setup.sheet_of(self, cards: [Size]) -> Sheet {
  require cards.size <= @cards_per_sheet()
  claim result.front.map(face => face.card) == cards
  claim is_sound(result, self)

  var sheet = Sheet { front: [], back: [] }
  for slot, card in cards {
    (column, row) = (slot % @columns(), slot / @columns())
    sheet.front.push(Place { card, rect: @cell(column, row), is_upside_down: false })
    sheet.back.push(match @flip {
      :long_edge => Place { card, rect: @cell(@columns() - 1 - column, row), is_upside_down: false }
      :short_edge => Place { card, rect: @cell(column, @rows() - 1 - row), is_upside_down: true }
    })
  }

  sheet
}

// The grid is centered on the paper, so that it's in the same place on both sides.
fn Setup.cell(self, column: Int, row: Int) -> Rect {
  (width, height) = (@card.width * micrometers_per_mm, @card.height * micrometers_per_mm)
  left = (@paper.width - @columns() * width) / 2 + column * width
  top = (@paper.height - @rows() * height) / 2 + row * height
  Rect { left, top, right: left + width, bottom: top + height }
}
