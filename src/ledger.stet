// What has been printed, in the two ways that a card can be compared with it. Every printing goes
// into both, so that the marks are right whichever sides she chooses next.
import json { Json }
import ./artwork { Look }
import ./deck { Card, Quantity }
import ./faces_only
import ./history { Current, History, Identity, Status }
import ./survey { Survey }
import ./template { Sides, Template }
import ./two_sided { TwoSidedHistory }

pub data Ledger {
  by_both_sides: TwoSidedHistory = TwoSidedHistory {},
  by_face: History = History {},
}

// The cards as they are now, once with the look of both sides and once with that of the face.
pub data CurrentDeck { with_backs: List<Current>, without_backs: List<Current> }
  where with_backs.size == without_backs.size

pub fn CurrentDeck.size(self) -> Size { @with_backs.size }

// Says that the sheets have the card at that position, or one with its name and its look.
pub spec fn CurrentDeck.is_printed(self, at: Int, sides: Sides, copies: [Quantity]) -> Bool {
  cards = if sides is :faces_only { @without_backs } else { @with_backs }
  0 <= at < cards.size and history.is_on_sheets(cards[at].identity, cards, copies)
}

// A ledger as printed.json has it. The history by both sides is at the top level, where earlier
// versions put it.
pub data SavedLedger {
  cards: List<Identity> = [],
  copies: Map<Look, u32> = Map(),
  backless: Set<Text> = Set(),
  faces: SavedFaces = SavedFaces {},
}

// `backless` means nothing here, and has always been empty. It stays so that every file still
// reads.
pub data SavedFaces {
  cards: List<Identity> = [],
  copies: Map<Look, u32> = Map(),
  backless: Set<Text> = Set(),
}

pub SavedLedger is Json { is_saved = true }

pub fn SavedLedger.of(ledger: Ledger) -> SavedLedger {
  claim identical(result.ledger(), ledger)

  TwoSidedHistory { printed, backless } = ledger.by_both_sides
  faces = SavedFaces { cards: ledger.by_face.cards, copies: ledger.by_face.copies }
  SavedLedger { cards: printed.cards, copies: printed.copies, backless, faces }
}

pub fn SavedLedger.ledger(self) -> Ledger {
  printed = History { cards: @cards, copies: @copies }
  Ledger {
    by_both_sides: TwoSidedHistory { printed, backless: @backless },
    by_face: History { cards: @faces.cards, copies: @faces.copies },
  }
}

pub fn Ledger.is_empty(self) -> Bool {
  @by_both_sides.printed.cards.is_empty() and @by_face.cards.is_empty()
}

// Says that the card at that position is changed, if those sides are to print.
pub spec fn Ledger.counts_as_changed(self, at: Int, now: CurrentDeck, sides: Sides) -> Bool {
  0 <= at < now.size() and match sides {
    :faces_and_backs =>
      @by_both_sides.counts_as_changed(now.with_backs[at].identity, now.with_backs)
    :faces_only =>
      @known_faces(now).counts_as_changed(now.without_backs[at].identity, now.without_backs)
  }
}

pub fn Ledger.statuses(self, now: CurrentDeck, sides: Sides) -> List<Status> {
  claim result.size == now.size()
  claim every at, status in result { (status is :changed) == @counts_as_changed(at, now, sides) }

  // With faces only, no card is changed that wouldn't be with its back.
  claim every at, status in result {
    status is not :changed or @counts_as_changed(at, now, :faces_and_backs)
  }

  match sides {
    :faces_and_backs => @by_both_sides.statuses(now.with_backs)
    :faces_only => @known_faces(now).statuses(now.without_backs)
  }
}

// Returns what the cards are compared with when only faces print.
fn Ledger.known_faces(self, now: CurrentDeck) -> History {
  // Choosing faces only never makes a card changed.
  claim every at, face in now.without_backs {
    @by_both_sides.counts_as_changed(now.with_backs[at].identity, now.with_backs)
      or not result.counts_as_changed(face.identity, now.without_backs)
  }

  faces_only.with_faces_known(@by_face, now.without_backs, @by_both_sides.statuses(now.with_backs))
}

// Says what a printing of so many copies of each card does to the marks for the sides that it has.
pub spec fn Ledger.records(
  self,
  before: Ledger,
  now: CurrentDeck,
  sides: Sides,
  copies: [Quantity],
) -> Bool {
  match sides {
    :faces_and_backs => @by_both_sides.records(before.by_both_sides, now.with_backs, copies)
    :faces_only => @by_face.records(before.known_faces(now), now.without_backs, copies)
  }
}

// Returns the ledger once so many copies of each card have been printed on those sides. Whichever
// those are, the printing goes into both histories.
pub fn Ledger.after_printing(self, now: CurrentDeck, sides: Sides, copies: [Quantity]) -> Ledger {
  require copies.size == now.size()
  claim result.records(self, now, sides, copies)

  // Every printing has faces, so it counts for them whichever sides it has.
  claim result.records(self, now, :faces_only, copies)

  // What's known from the backs then adds nothing, so those are the marks that she sees.
  claim if sides is :faces_only and result.known_faces(now) returns next {
    every face in now.without_backs {
      next.counts_as_changed(face.identity, now.without_backs)
        == result.by_face.counts_as_changed(face.identity, now.without_backs)
    }
  }

  claim if sides is :faces_and_backs {
    identical(result.by_both_sides, @by_both_sides.after_printing(now.with_backs, copies))
  }

  claim if sides is :faces_only {
    identical(result.by_both_sides, @by_both_sides.after_losing_backs(now.with_backs, copies))
  }

  before = @known_faces(now)
  after = Ledger {
    by_both_sides: match sides {
      :faces_and_backs => @by_both_sides.after_printing(now.with_backs, copies)
      :faces_only => @by_both_sides.after_losing_backs(now.with_backs, copies)
    },
    by_face: before.after_printing(now.without_backs, copies),
  }

  prove every face in now.without_backs {
    not after.by_face.counts_as_changed(face.identity, now.without_backs)
      or after.by_face.is_waiting(face.identity, now.without_backs)
  }

  prove if sides is :faces_only {
    every at, face in now.without_backs {
      not after.by_face.counts_as_changed(face.identity, now.without_backs)
        or after.by_both_sides.counts_as_changed(now.with_backs[at].identity, now.with_backs)
    }
  }

  after
}

// Earlier versions noted only the look of both sides. That still tells which face was printed, so
// long as some card has that look now.
pub fn Ledger.infer_faces(edit self, design: Template, cards: [Card]) {
  claim identical(@by_both_sides, old @by_both_sides)
  claim (old @by_face).cards.is_empty() or identical(self, old self)

  if @by_both_sides.printed.cards.is_empty() or not @by_face.cards.is_empty() { return }

  looks = Survey.of(design, cards).verdicts.map(verdict => verdict.looks)
  face_of = Map.of(looks, each => (each.with_back, each.without_back))
  @by_face = with_looks(@by_both_sides.printed, face_of)
}

// Replaces each look that's a key of `new_looks`. Looks that become one pool their copies.
fn with_looks(printed: History, new_looks: Map<Look, Look>) -> History {
  var copies = Map<Look, u32>()
  for look, count in printed.copies {
    copies.get_or_insert(new_looks.get(look) else look, 0) += count
  }

  cards =
    printed.cards.map(card => Identity { ..card, look: new_looks.get(card.look) else card.look })
  History { ..printed, cards, copies }
}

// The first version with faces only put a card's face at the top level, to say that it had no back.
pub fn Ledger.infer_backless(edit self) {
  faces = Set.of(@by_face.cards)
  @by_both_sides.backless.extend(
    @by_both_sides.printed.cards.filter(noted => faces.has(noted)).map(noted => noted.name)
  )
}
