// What has been printed, in the two ways that a card can be compared with it. Every printing goes
// into both, so that the marks are right whichever sides she chooses next.
import format { Flat }
import json { Json }
import ./artwork { Artwork, Look }
import ./deck { Card, Quantity }
import ./history { Current, History, Identity }
import ./layout { lay_out }
import ./template { Sides, Template }

// `whole` goes by the look of both sides, and `faces` by the look of the face alone.
pub data Ledger { whole: Flat<History> = Flat(History {}), faces: History = History {} }

pub Ledger is Json { is_saved = true }

pub fn Ledger.history_for(self, sides: Sides) -> read History {
  if sides.has_backs() { @whole.value } else { @faces }
}

// Returns the ledger once so many copies of each card have been printed on those sides. `whole` has
// the cards with their backs, and `faces` has the same cards without.
pub fn Ledger.after_printing(
  self,
  sides: Sides,
  whole: [Current],
  faces: [Current],
  copies: [Quantity],
) -> Ledger {
  require whole.size == copies.size and faces.size == copies.size

  // A copy that's printed without its back takes the place of one that had it.
  on_paper = List.filled_by(copies.size, at => {
    if copies[at] > 0 and not sides.has_backs() { faces[at] } else { whole[at] }
  })

  Ledger {
    whole: Flat(@whole.value.after_printing(on_paper, copies)),
    faces: @faces.after_printing(faces, copies),
  }
}

// Returns the cards as this design prints them.
pub fn cards_in(design: Template, cards: [Card]) -> List<Current> {
  cards.map(card => {
    identity = Identity { name: card.name, look: Artwork.of(lay_out(design, card)).look() }
    Current { identity, quantity: card.quantity else 0 }
  })
}

// Earlier versions noted only the look of both sides. That still tells which face was printed, so
// long as some card has that look now.
pub fn Ledger.infer_faces(edit self, design: Template, cards: [Card]) {
  if @whole.value.cards.is_empty() or not @faces.cards.is_empty() { return }

  faces = cards_in(design.with_sides(:faces_only), cards)
  var face_of = Map<Look, Look>()
  for at, card in cards_in(design.with_sides(:faces_and_backs), cards) {
    face_of[card.identity.look] = faces[at].identity.look
  }

  @faces = @whole.value.with_looks(face_of)
}
