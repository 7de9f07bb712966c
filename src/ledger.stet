// What has been printed, in the two ways that a card can be compared with it. Every printing goes
// into both, so that the marks are right whichever sides she chooses next.
import json { Json }
import ./artwork { Artwork, Look }
import ./deck { Card, Quantity }
import ./faces_only
import ./history { Current, History, Identity }
import ./layout { lay_out }
import ./template { Sides, Template }

// `whole` goes by the look of both sides, and `faces` by the look of the face alone.
pub data Ledger { whole: History = History {}, faces: History = History {} }

// A ledger as printed.json has it, with `whole` at the top level, where earlier versions put it.
pub data SavedLedger {
  cards: List<Identity> = [],
  copies: Map<Look, u32> = Map(),
  backless: Set<Text> = Set(),
  faces: History = History {},
}

pub SavedLedger is Json { is_saved = true }

pub fn SavedLedger.of(ledger: Ledger) -> SavedLedger {
  claim identical(result.ledger(), ledger)

  History { cards, copies, backless } = ledger.whole
  SavedLedger { cards, copies, backless, faces: ledger.faces }
}

pub fn SavedLedger.ledger(self) -> Ledger {
  Ledger { whole: History { cards: @cards, copies: @copies, backless: @backless }, faces: @faces }
}

pub fn Ledger.is_empty(self) -> Bool { @whole.cards.is_empty() and @faces.cards.is_empty() }

// The history in which a printing of those sides is noted.
pub spec fn Ledger.history_for(self, sides: Sides) -> History {
  if sides is :faces_only { @faces } else { @whole }
}

// Returns what the cards are compared with when only faces print. `whole` has the cards with their
// backs, and `faces` has the same cards without.
pub fn Ledger.for_faces(self, whole: [Current], faces: [Current]) -> History {
  require whole.size == faces.size

  // Choosing faces only never makes a card changed.
  claim every at, face in faces {
    @whole.counts_as_changed(whole[at].identity, whole)
      or not result.counts_as_changed(face.identity, faces)
  }

  faces_only.with_faces_known(@faces, faces, @whole.statuses(whole))
}

// Returns the ledger once so many copies of each card have been printed on those sides.
pub fn Ledger.after_printing(
  self,
  sides: Sides,
  whole: [Current],
  faces: [Current],
  copies: [Quantity],
) -> Ledger {
  require whole.size == copies.size and faces.size == copies.size

  // Every printing has faces, so it counts for them whichever sides it has.
  claim result.faces.records(@for_faces(whole, faces), faces, copies)

  // What's known from the backs then adds nothing, so those are the marks that she sees.
  claim if sides is :faces_only and result.for_faces(whole, faces) returns next {
    every face in faces {
      next.counts_as_changed(face.identity, faces)
        == result.faces.counts_as_changed(face.identity, faces)
    }
  }

  claim if sides is :faces_and_backs {
    identical(result.whole, @whole.after_printing(whole, copies))
  }

  claim if sides is :faces_only {
    identical(result.whole, @whole.after_printing_faces(whole, copies))
  }

  before = @for_faces(whole, faces)
  after = Ledger {
    whole: match sides {
      :faces_and_backs => @whole.after_printing(whole, copies)
      :faces_only => @whole.after_printing_faces(whole, copies)
    },
    faces: before.after_printing(faces, copies),
  }

  prove after.faces.backless.is_empty()
  prove every face in faces {
    not after.faces.counts_as_changed(face.identity, faces)
      or after.faces.is_waiting(face.identity, faces)
  }

  prove if sides is :faces_only {
    every at, face in faces {
      not after.faces.counts_as_changed(face.identity, faces)
        or after.whole.counts_as_changed(whole[at].identity, whole)
    }
  }

  after
}

// Returns the cards as this design prints them.
pub fn cards_in(design: Template, cards: [Card]) -> List<Current> {
  cards.map(card => {
    identity = Identity { name: card.name, look: Artwork.of(lay_out(design, card)).look() }
    Current { identity, quantity: card.quantity else 0 }
  })
}

// Earlier versions noted only the look of both sides. That still tells which face was printed, so
// long as some card has that look now.
pub fn Ledger.infer_faces(edit self, design: Template, cards: [Card]) {
  claim identical(@whole, old @whole)
  claim (old @faces).cards.is_empty() or identical(self, old self)

  if @whole.cards.is_empty() or not @faces.cards.is_empty() { return }

  faces = cards_in(design.with_sides(:faces_only), cards)
  var face_of = Map<Look, Look>()
  for at, card in cards_in(design.with_sides(:faces_and_backs), cards) {
    face_of[card.identity.look] = faces[at].identity.look
  }

  @faces = with_looks(@whole, face_of)
}

// Replaces each look that's a key of `new_looks`. Looks that become one pool their copies.
fn with_looks(printed: History, new_looks: Map<Look, Look>) -> History {
  var copies = Map<Look, u32>()
  for look, count in printed.copies {
    copies.get_or_insert(new_looks.get(look) else look, 0) += count
  }

  cards =
    printed.cards.map(card => Identity { ..card, look: new_looks.get(card.look) else card.look })
  History { ..printed, cards, copies }
}

// The first version with faces only put a card's face in `whole`, to say that it had no back.
pub fn Ledger.infer_backless(edit self) {
  faces = Set.of(@faces.cards)
  @whole.backless.extend(@whole.cards.filter(noted => faces.has(noted)).map(noted => noted.name))
}
