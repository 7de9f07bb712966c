// What has been printed, in the two ways that a card can be compared with it. Every printing goes
// into both, so that the marks are right whichever sides she chooses next.
import json { Json }
import ./artwork { Look }
import ./deck { Card, Quantity }
import ./faces_only
import ./history { Current, History, Identity, Status }
import ./survey { Survey }
import ./template { Sides, Template }

// `whole` goes by the look of both sides, and `faces` by the look of the face alone.
pub data Ledger { whole: History = History {}, faces: History = History {} }

// The cards as they are now, once with the look of both sides and once with that of the face.
pub data CurrentDeck { with_backs: List<Current>, without_backs: List<Current> }
  where with_backs.size == without_backs.size

pub fn CurrentDeck.size(self) -> Size { @with_backs.size }

// Says that the sheets have the card at that position, or one with its name and its look.
pub spec fn CurrentDeck.is_printed(self, at: Int, sides: Sides, copies: [Quantity]) -> Bool {
  cards = if sides is :faces_only { @without_backs } else { @with_backs }
  0 <= at < cards.size and history.is_on_sheets(cards[at].identity, cards, copies)
}

// A ledger as printed.json has it, with `whole` at the top level, where earlier versions put it.
pub data SavedLedger {
  cards: List<Identity> = [],
  copies: Map<Look, u32> = Map(),
  backless: Set<Text> = Set(),
  faces: History = History {},
}

pub SavedLedger is Json { is_saved = true }

pub fn SavedLedger.of(ledger: Ledger) -> SavedLedger {
  claim identical(result.ledger(), ledger)

  History { cards, copies, backless } = ledger.whole
  SavedLedger { cards, copies, backless, faces: ledger.faces }
}

pub fn SavedLedger.ledger(self) -> Ledger {
  Ledger { whole: History { cards: @cards, copies: @copies, backless: @backless }, faces: @faces }
}

pub fn Ledger.is_empty(self) -> Bool { @whole.cards.is_empty() and @faces.cards.is_empty() }

// Says that the card at that position is changed, if those sides are to print.
pub spec fn Ledger.counts_as_changed(self, at: Int, now: CurrentDeck, sides: Sides) -> Bool {
  0 <= at < now.size() and match sides {
    :faces_and_backs => @whole.counts_as_changed(now.with_backs[at].identity, now.with_backs)
    :faces_only =>
      @for_faces(now).counts_as_changed(now.without_backs[at].identity, now.without_backs)
  }
}

pub fn Ledger.statuses(self, now: CurrentDeck, sides: Sides) -> List<Status> {
  claim result.size == now.size()
  claim every at, status in result { (status is :changed) == @counts_as_changed(at, now, sides) }

  // With faces only, no card is changed that wouldn't be with its back.
  claim every at, status in result {
    status is not :changed or @counts_as_changed(at, now, :faces_and_backs)
  }

  match sides {
    :faces_and_backs => @whole.statuses(now.with_backs)
    :faces_only => @for_faces(now).statuses(now.without_backs)
  }
}

// Returns what the cards are compared with when only faces print.
fn Ledger.for_faces(self, now: CurrentDeck) -> History {
  // Choosing faces only never makes a card changed.
  claim every at, face in now.without_backs {
    @whole.counts_as_changed(now.with_backs[at].identity, now.with_backs)
      or not result.counts_as_changed(face.identity, now.without_backs)
  }

  faces_only.with_faces_known(@faces, now.without_backs, @whole.statuses(now.with_backs))
}

// Says what a printing of so many copies of each card does to the marks for the sides that it has.
pub spec fn Ledger.records(
  self,
  before: Ledger,
  now: CurrentDeck,
  sides: Sides,
  copies: [Quantity],
) -> Bool {
  match sides {
    :faces_and_backs => @whole.records(before.whole, now.with_backs, copies)
    :faces_only => @faces.records(before.for_faces(now), now.without_backs, copies)
  }
}

// Returns the ledger once so many copies of each card have been printed on those sides. Whichever
// those are, the printing goes into both histories.
pub fn Ledger.after_printing(self, now: CurrentDeck, sides: Sides, copies: [Quantity]) -> Ledger {
  require copies.size == now.size()
  claim result.records(self, now, sides, copies)

  // Every printing has faces, so it counts for them whichever sides it has.
  claim result.records(self, now, :faces_only, copies)

  // What's known from the backs then adds nothing, so those are the marks that she sees.
  claim if sides is :faces_only and result.for_faces(now) returns next {
    every face in now.without_backs {
      next.counts_as_changed(face.identity, now.without_backs)
        == result.faces.counts_as_changed(face.identity, now.without_backs)
    }
  }

  claim if sides is :faces_and_backs {
    identical(result.whole, @whole.after_printing(now.with_backs, copies))
  }

  claim if sides is :faces_only {
    identical(result.whole, @whole.after_printing_faces(now.with_backs, copies))
  }

  before = @for_faces(now)
  after = Ledger {
    whole: match sides {
      :faces_and_backs => @whole.after_printing(now.with_backs, copies)
      :faces_only => @whole.after_printing_faces(now.with_backs, copies)
    },
    faces: before.after_printing(now.without_backs, copies),
  }

  prove after.faces.backless.is_empty()
  prove every face in now.without_backs {
    not after.faces.counts_as_changed(face.identity, now.without_backs)
      or after.faces.is_waiting(face.identity, now.without_backs)
  }

  prove if sides is :faces_only {
    every at, face in now.without_backs {
      not after.faces.counts_as_changed(face.identity, now.without_backs)
        or after.whole.counts_as_changed(now.with_backs[at].identity, now.with_backs)
    }
  }

  after
}

// Earlier versions noted only the look of both sides. That still tells which face was printed, so
// long as some card has that look now.
pub fn Ledger.infer_faces(edit self, design: Template, cards: [Card]) {
  claim identical(@whole, old @whole)
  claim (old @faces).cards.is_empty() or identical(self, old self)

  if @whole.cards.is_empty() or not @faces.cards.is_empty() { return }

  looks = Survey.of(design, cards).verdicts.map(verdict => verdict.looks)
  face_of = Map.of(looks, each => (each.with_back, each.without_back))
  @faces = with_looks(@whole, face_of)
}

// Replaces each look that's a key of `new_looks`. Looks that become one pool their copies.
fn with_looks(printed: History, new_looks: Map<Look, Look>) -> History {
  var copies = Map<Look, u32>()
  for look, count in printed.copies {
    copies.get_or_insert(new_looks.get(look) else look, 0) += count
  }

  cards =
    printed.cards.map(card => Identity { ..card, look: new_looks.get(card.look) else card.look })
  History { ..printed, cards, copies }
}

// The first version with faces only put a card's face in `whole`, to say that it had no back.
pub fn Ledger.infer_backless(edit self) {
  faces = Set.of(@faces.cards)
  @whole.backless.extend(@whole.cards.filter(noted => faces.has(noted)).map(noted => noted.name))
}
