// What has been printed, in the two ways that a card can be compared with it. Every printing goes
// into both, so that the marks are right whichever sides she chooses next.
import ./deck { Quantity }
import ./faces_only
import ./history { Current, History, Status }
import ./paper { Sides }
import ./two_sided { TwoSidedHistory }

pub data Ledger {
  by_both_sides: TwoSidedHistory = TwoSidedHistory {},
  by_face: History = History {},
}

// The cards as they are now, once with the look of both sides and once with that of the face.
pub data CurrentDeck { with_backs: List<Current>, without_backs: List<Current> }
  where with_backs.size == without_backs.size

pub fn CurrentDeck.size(self) -> Size { @with_backs.size }

// Says that the sheets have the card at that position, or one with its name and its look.
pub spec fn CurrentDeck.is_printed(self, at: Int, sides: Sides, copies: [Quantity]) -> Bool {
  cards = if sides is :faces_only { @without_backs } else { @with_backs }
  0 <= at < cards.size and history.is_on_sheets(cards[at].identity, cards, copies)
}

pub fn Ledger.is_empty(self) -> Bool {
  @by_both_sides.printed.cards.is_empty() and @by_face.cards.is_empty()
}

// Says that the card at that position is changed, if those sides are to print.
pub spec fn Ledger.counts_as_changed(self, at: Int, now: CurrentDeck, sides: Sides) -> Bool {
  0 <= at < now.size() and match sides {
    :faces_and_backs =>
      @by_both_sides.counts_as_changed(now.with_backs[at].identity, now.with_backs)
    :faces_only =>
      @known_faces(now).counts_as_changed(now.without_backs[at].identity, now.without_backs)
  }
}

pub fn Ledger.statuses(self, now: CurrentDeck, sides: Sides) -> List<Status> {
  claim result.size == now.size()
  claim every at, status in result { (status is :changed) == @counts_as_changed(at, now, sides) }

  // With faces only, no card is changed that wouldn't be with its back.
  claim every at, status in result {
    status is not :changed or @counts_as_changed(at, now, :faces_and_backs)
  }

  match sides {
    :faces_and_backs => @by_both_sides.statuses(now.with_backs)
    :faces_only => @known_faces(now).statuses(now.without_backs)
  }
}

// Returns what the cards are compared with when only faces print.
fn Ledger.known_faces(self, now: CurrentDeck) -> History {
  // Choosing faces only never makes a card changed.
  claim every at, face in now.without_backs {
    @by_both_sides.counts_as_changed(now.with_backs[at].identity, now.with_backs)
      or not result.counts_as_changed(face.identity, now.without_backs)
  }

  faces_only.with_faces_known(@by_face, now.without_backs, @by_both_sides.statuses(now.with_backs))
}

// Says what a printing of so many copies of each card does to the marks for the sides that it has.
pub spec fn Ledger.records(
  self,
  before: Ledger,
  now: CurrentDeck,
  sides: Sides,
  copies: [Quantity],
) -> Bool {
  match sides {
    :faces_and_backs => @by_both_sides.records(before.by_both_sides, now.with_backs, copies)
    :faces_only => @by_face.records(before.known_faces(now), now.without_backs, copies)
  }
}

// Returns the ledger once so many copies of each card have been printed on those sides. Whichever
// those are, the printing goes into both histories.
pub fn Ledger.after_printing(self, now: CurrentDeck, sides: Sides, copies: [Quantity]) -> Ledger {
  require copies.size == now.size()
  claim result.records(self, now, sides, copies)

  // Every printing has faces, so it counts for them whichever sides it has.
  claim result.records(self, now, :faces_only, copies)

  // What's known from the backs then adds nothing, so those are the marks that she sees.
  claim if sides is :faces_only and result.known_faces(now) returns next {
    every face in now.without_backs {
      next.counts_as_changed(face.identity, now.without_backs)
        == result.by_face.counts_as_changed(face.identity, now.without_backs)
    }
  }

  claim if sides is :faces_and_backs {
    identical(result.by_both_sides, @by_both_sides.after_printing(now.with_backs, copies))
  }

  claim if sides is :faces_only {
    identical(result.by_both_sides, @by_both_sides.after_losing_backs(now.with_backs, copies))
  }

  before = @known_faces(now)
  after = Ledger {
    by_both_sides: match sides {
      :faces_and_backs => @by_both_sides.after_printing(now.with_backs, copies)
      :faces_only => @by_both_sides.after_losing_backs(now.with_backs, copies)
    },
    by_face: before.after_printing(now.without_backs, copies),
  }

  prove every face in now.without_backs {
    not after.by_face.counts_as_changed(face.identity, now.without_backs)
      or after.by_face.is_waiting(face.identity, now.without_backs)
  }

  prove if sides is :faces_only {
    every at, face in now.without_backs {
      not after.by_face.counts_as_changed(face.identity, now.without_backs)
        or after.by_both_sides.counts_as_changed(now.with_backs[at].identity, now.with_backs)
    }
  }

  after
}
