// What has been printed, in the two ways that a card can be compared with it. Every printing goes
// into both, so that the marks are right whichever sides she chooses next.
import format { Flat }
import json { Json }
import ./deck { Quantity }
import ./history { Current, History }
import ./template { Sides }

// `whole` goes by the look of both sides, and `faces` by the look of the face alone.
pub data Ledger { whole: Flat<History> = Flat(History {}), faces: History = History {} }

pub Ledger is Json { is_saved = true }

pub fn Ledger.history_for(self, sides: Sides) -> read History {
  if sides.has_backs() { @whole.value } else { @faces }
}

// Returns the ledger once so many copies of each card have been printed on those sides. `whole` has
// the cards with their backs, and `faces` has the same cards without.
pub fn Ledger.after_printing(
  self,
  sides: Sides,
  whole: [Current],
  faces: [Current],
  copies: [Quantity],
) -> Ledger {
  require whole.size == copies.size and faces.size == copies.size

  // A copy that's printed without its back takes the place of one that had it.
  on_paper = List.filled_by(copies.size, at => {
    if copies[at] > 0 and not sides.has_backs() { faces[at] } else { whole[at] }
  })

  Ledger {
    whole: Flat(@whole.value.after_printing(on_paper, copies)),
    faces: @faces.after_printing(faces, copies),
  }
}
