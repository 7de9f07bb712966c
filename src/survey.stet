// Lays out the whole deck, and finds the cards that fit it badly.
import ./artwork { Artwork, Looks }
import ./deck { Card }
import ./history { Current, Identity }
import ./layout { Layout, Problem, back_frame, back_text, content_of, lay_out, prints_in_full }
import ./ledger { CurrentDeck }
import ./paper { Sides }
import ./style { HalfPoints }
import ./template { Template }
import ./warnings { Warning }

// How one card fits one frame. `shrinkage` is how far `size` is below the frame's full size. It and
// `fill` are 0 if the card doesn't show the frame.
pub data Fit { is_cut: Bool, has_problem: Bool, shrinkage: Int, size: HalfPoints, fill: Int }

// A greater fit is a worse one, by its fields in order. Fullness comes last, since a short title
// can run into a cost where a long one has none to run into.
pub Fit is Ordered

// How one card came out. `fits` has an item for each frame.
pub data Verdict { fits: List<Fit>, fullest: Int, problems: List<Problem>, looks: Looks }

pub data Survey {
  verdicts: List<Verdict>,
  listed: List<Size>,  // the position of each card that has a problem, the worst first
  warnings: List<Warning>,
  current: CurrentDeck,  // for comparing with what has been printed
}

// Says that every letter of the card prints, on both sides unless it's faces only.
pub spec fn nothing_is_lost(design: Template, card: Card, printed: Layout) -> Bool {
  printed.face.size == design.frames.size
    and (design.sides is :faces_only
      or (printed.back is some(back)
        and prints_in_full(back, content_of(back_frame(design.card), back_text(design, card)))))
    and every at, frame in design.frames {
      if frame.condition.holds_for(card) {
        printed.face[at].frame == frame
          and prints_in_full(printed.face[at], content_of(frame, card.cell(frame.column)))
      }
    }
}

pub fn judge(design: Template, card: Card) -> Verdict {
  claim if result.problems.is_empty() { nothing_is_lost(design, card, lay_out(design, card)) }
  claim if result.problems.is_empty() { layout.nothing_is_struck(lay_out(design, card)) }
  claim result.problems == lay_out(design, card).inspect(card).problems
  claim result.looks.for_sides(design.sides) == Artwork.of(lay_out(design, card)).look()
  claim result.fits.size == design.frames.size
  claim every at, part in lay_out(design, card).face {
    result.fits[at].is_cut == part.is_cut()
      and result.fits[at].has_problem
        == not lay_out(design, card).problems_in_frame(at, card).is_empty()
      and result.fits[at].shrinkage == part.shrinkage()
      and result.fits[at].size == part.setting.size
      and result.fits[at].fill == part.setting.fill
  }

  claim every at, fit in result.fits {
    fit.size + fit.shrinkage == 2 * design.frames[at].style.points
  }

  claim every fit in result.fits {
    if fit.is_cut { fit.has_problem }
  }

  claim every fit in result.fits {
    if fit.has_problem { not result.problems.is_empty() }
  }

  // With faces only, a card is listed and measured by its face alone.
  claim if design.sides is :faces_only {
    result.problems.is_empty()
        == (card.quantity is not none and every fit in result.fits { not fit.has_problem })
      and result.fullest == max(result.fits.map(fit => fit.fill).max() else 0, 0)
  }

  laid_out = lay_out(design, card)
  found = laid_out.inspect(card)
  fits = List.filled_by(laid_out.face.size, at => {
    part = laid_out.face[at]
    Fit {
      is_cut: part.is_cut(),
      has_problem: found.is_failing[at],
      shrinkage: part.shrinkage(),
      size: part.setting.size,
      fill: part.setting.fill,
    }
  })

  back_fill = if laid_out.back is some(back) and not back.is_whole() {
    back.setting.fill
  } else {
    0
  }

  fullest = max(fits.map(fit => fit.fill).max() else 0, back_fill)

  // With faces only, the layout has no back.
  var artwork = Artwork.of(laid_out)
  if not design.sides.has_backs() { artwork = artwork.with_back(layout.back_of(design, card)) }
  Verdict { fits, fullest, problems: found.problems, looks: artwork.looks() }
}

// So the marks for one choice of sides go by the very look that a card has with the other.
pub proof fn sides_leave_looks_alone(ours: Template, theirs: Template, card: Card) {
  require identical(theirs, ours.with_sides(theirs.sides))
  claim if judge(ours, card) returns verdict and judge(theirs, card) returns other {
    verdict.looks == other.looks
  }
}

// Returns the most that the type has shrunk in any one frame.
pub fn Verdict.shrinkage(self) -> Int {
  claim every fit in @fits { fit.shrinkage <= result }
  claim result == 0 or any fit in @fits { fit.shrinkage == result }

  @fits.map(fit => fit.shrinkage).max() else 0
}

pub fn Survey.of(design: Template, cards: [Card]) -> Survey {
  claim result.verdicts.size == cards.size
  claim every at, card in cards { result.verdicts[at] == judge(design, card) }
  claim every at, card in cards {
    result.listed.has(at) or nothing_is_lost(design, card, lay_out(design, card))
  }

  claim every at, card in cards {
    result.listed.has(at) or layout.nothing_is_struck(lay_out(design, card))
  }

  claim every at, card in cards {
    result.verdicts[at].looks.for_sides(design.sides) == Artwork.of(lay_out(design, card)).look()
  }

  claim every at in result.listed { at < cards.size }
  claim every at, verdict in result.verdicts {
    result.listed.has(at) == not verdict.problems.is_empty()
  }

  claim result.warnings == warnings.find(design, cards)
  claim are_current(result.current.with_backs, cards, result.verdicts, :faces_and_backs)
  claim are_current(result.current.without_backs, cards, result.verdicts, :faces_only)

  verdicts = cards.map(card => judge(design, card))
  var listed = List<Size>()
  for at, verdict in verdicts {
    // So far, the list has just the cards with problems.
    invariant every card in listed { card < at and not verdicts[card].problems.is_empty() }
    invariant every card in 0..at { verdicts[card].problems.is_empty() or listed.has(card) }

    if not verdict.problems.is_empty() { listed.push(at) }
  }

  listed.sort_by(at => -verdicts[at].fullest)
  current = CurrentDeck {
    with_backs: current_cards(cards, verdicts, :faces_and_backs),
    without_backs: current_cards(cards, verdicts, :faces_only),
  }

  Survey { verdicts, listed, warnings: warnings.find(design, cards), current }
}

// Says that `current` has each card's name, its look on those sides and its quantity.
spec fn are_current(current: [Current], cards: [Card], verdicts: [Verdict], sides: Sides) -> Bool {
  current.size == cards.size and verdicts.size == cards.size and every at, card in cards {
    current[at].identity.name == card.name
      and current[at].identity.look == verdicts[at].looks.for_sides(sides)
      and current[at].quantity == (card.quantity else 0)
  }
}

// A card whose quantity can't be read has no copies until that's mended.
fn current_cards(cards: [Card], verdicts: [Verdict], sides: Sides) -> List<Current> {
  require verdicts.size == cards.size
  claim are_current(result, cards, verdicts, sides)

  List.filled_by(cards.size, at => Current {
    identity: Identity { name: cards[at].name, look: verdicts[at].looks.for_sides(sides) },
    quantity: cards[at].quantity else 0,
  })
}

// Returns the card that fits a frame worst, or none if there are no cards.
pub fn Survey.worst_in(self, frame: Size) -> Size? {
  require every verdict in @verdicts { frame < verdict.fits.size }
  claim (result is none) == @verdicts.is_empty()
  claim if result is some(worst) {
    worst < @verdicts.size
      and every verdict in @verdicts { verdict.fits[frame] <= @verdicts[worst].fits[frame] }
  }

  @verdicts.find_max_by(verdict => verdict.fits[frame])
}

// Returns the smallest size that any type has shrunk to, or none if none has.
pub fn Survey.smallest_shrunk(self) -> HalfPoints? {
  @verdicts
    .flat_map(verdict => verdict.fits.filter(fit => fit.shrinkage > 0))
    .map(fit => fit.size)
    .min()
}

// Returns the worst card that has a problem, or else the fullest of those that shrank the most.
pub fn Survey.worst(self) -> Size? {
  claim if @listed.is_empty() and not @verdicts.is_empty() {
    result is some(worst) and worst < @verdicts.size and every verdict in @verdicts {
      verdict.shrinkage() < @verdicts[worst].shrinkage()
        or (verdict.shrinkage() == @verdicts[worst].shrinkage()
          and verdict.fullest <= @verdicts[worst].fullest)
    }
  }

  if @listed.first() is some(worst) {
    worst
  } else {
    @verdicts.find_max_by(verdict => (verdict.shrinkage(), verdict.fullest))
  }
}
