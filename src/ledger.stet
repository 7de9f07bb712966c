// What has been printed, in the two ways that a card can be compared with it. Every printing goes
// into both, so that the marks are right whichever sides she chooses next.
import json { Json }
import ./artwork { Artwork, Look }
import ./deck { Card, Quantity }
import ./history { Current, History, Identity }
import ./layout { lay_out }
import ./template { Sides, Template }

// `whole` goes by the look of both sides, and `faces` by the look of the face alone.
pub data Ledger { whole: History = History {}, faces: History = History {} }

// A ledger as printed.json has it, with `whole` at the top level, where earlier versions put it.
pub data SavedLedger {
  cards: List<Identity> = [],
  copies: Map<Look, u32> = Map(),
  faces: History = History {},
}

pub SavedLedger is Json { is_saved = true }

pub fn SavedLedger.of(ledger: Ledger) -> SavedLedger {
  claim identical(result.ledger(), ledger)

  SavedLedger { cards: ledger.whole.cards, copies: ledger.whole.copies, faces: ledger.faces }
}

pub fn SavedLedger.ledger(self) -> Ledger {
  Ledger { whole: History { cards: @cards, copies: @copies }, faces: @faces }
}

pub fn Ledger.history_for(self, sides: Sides) -> read History {
  claim identical(result, if sides is :faces_only { @faces } else { @whole })

  if sides.has_backs() { @whole } else { @faces }
}

// Returns the ledger once so many copies of each card have been printed on those sides. `whole` has
// the cards with their backs, and `faces` has the same cards without.
pub fn Ledger.after_printing(
  self,
  sides: Sides,
  whole: [Current],
  faces: [Current],
  copies: [Quantity],
) -> Ledger {
  require whole.size == copies.size and faces.size == copies.size

  // Every printing has faces, so it counts for them whichever sides it has.
  claim result.faces.records(@faces, faces, copies)
  claim if sides is :faces_and_backs {
    identical(result.whole, @whole.after_printing(whole, copies))
  }

  // A printing without backs never notes a back as printed.
  claim if sides is :faces_only {
    every noted in result.whole.cards {
      @whole.cards.any(printed => printed.look == noted.look)
        or any at, card in faces { card.identity == noted and copies[at] > 0 }
    }
  }

  // Nor does it forget the back of a card that it leaves out.
  claim every at, card in whole {
    if copies[at] == 0 and @whole.cards.has(card.identity) { result.whole.cards.has(card.identity) }
  }

  // A copy that's printed without its back takes the place of one that had it.
  on_paper = List.filled_by(copies.size, at => {
    if copies[at] > 0 and not sides.has_backs() { faces[at] } else { whole[at] }
  })

  Ledger {
    whole: @whole.after_printing(on_paper, copies),
    faces: @faces.after_printing(faces, copies),
  }
}

// Returns the cards as this design prints them.
pub fn cards_in(design: Template, cards: [Card]) -> List<Current> {
  cards.map(card => {
    identity = Identity { name: card.name, look: Artwork.of(lay_out(design, card)).look() }
    Current { identity, quantity: card.quantity else 0 }
  })
}

// Earlier versions noted only the look of both sides. That still tells which face was printed, so
// long as some card has that look now.
pub fn Ledger.infer_faces(edit self, design: Template, cards: [Card]) {
  claim identical(@whole, old @whole)
  claim (old @faces).cards.is_empty() or identical(self, old self)

  if @whole.cards.is_empty() or not @faces.cards.is_empty() { return }

  faces = cards_in(design.with_sides(:faces_only), cards)
  var face_of = Map<Look, Look>()
  for at, card in cards_in(design.with_sides(:faces_and_backs), cards) {
    face_of[card.identity.look] = faces[at].identity.look
  }

  @faces = @whole.with_looks(face_of)
}
