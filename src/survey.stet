// Lays out the whole deck, and finds the cards that fit it badly.
import ./artwork { Artwork, Look }
import ./deck { Card }
import ./layout { Layout, Problem, back_frame, back_text, content_of, lay_out, prints_in_full }
import ./template { Template }

// How one card came out. `fills` has each frame's fill, which is 0 where the frame isn't shown.
pub data Verdict { fills: List<Int>, fullest: Int, problems: List<Problem>, look: Look }

// `listed` has the position of each card that has a problem, the worst first.
pub data Survey { verdicts: List<Verdict>, listed: List<Size> }

// Says that every letter of the card prints, on both sides.
pub spec fn nothing_is_lost(design: Template, card: Card, printed: Layout) -> Bool {
  printed.face.size == design.frames.size
    and prints_in_full(printed.back, content_of(back_frame(design.card), back_text(design, card)))
    and every at, frame in design.frames {
      if frame.condition.holds_for(card) {
        printed.face[at].frame == frame
          and prints_in_full(printed.face[at], content_of(frame, card.cell(frame.column)))
      }
    }
}

pub fn judge(design: Template, card: Card) -> Verdict {
  claim if result.problems.is_empty() { nothing_is_lost(design, card, lay_out(design, card)) }
  claim result.fills == lay_out(design, card).face.map(part => part.setting.fill)

  laid_out = lay_out(design, card)
  fills = laid_out.face.map(part => part.setting.fill)
  fullest =
    max(fills.max() else 0, if laid_out.back.is_whole() { 0 } else { laid_out.back.setting.fill })
  Verdict { fills, fullest, problems: laid_out.problems(card), look: Artwork.of(laid_out).look() }
}

pub fn Survey.of(design: Template, cards: [Card]) -> Survey {
  claim result.verdicts.size == cards.size
  claim every at, card in cards { result.verdicts[at] == judge(design, card) }
  claim every at in result.listed { at < cards.size }
  claim every at, verdict in result.verdicts {
    result.listed.has(at) == not verdict.problems.is_empty()
  }

  verdicts = cards.map(card => judge(design, card))
  var listed = List<Size>()
  for at, verdict in verdicts {
    invariant every card in listed { card < at and not verdicts[card].problems.is_empty() }
    invariant every card in 0..at { verdicts[card].problems.is_empty() or listed.has(card) }

    if not verdict.problems.is_empty() { listed.push(at) }
  }

  listed.sort_by(at => -verdicts[at].fullest)
  Survey { verdicts, listed }
}

// Returns the card that fits a frame worst, or none if there are no cards.
pub fn Survey.worst_in(self, frame: Size) -> Size? {
  require every verdict in @verdicts { frame < verdict.fills.size }
  claim (result is none) == @verdicts.is_empty()
  claim if result is some(worst) {
    worst < @verdicts.size
      and every verdict in @verdicts { verdict.fills[frame] <= @verdicts[worst].fills[frame] }
  }

  @verdicts.find_max_by(verdict => verdict.fills[frame])
}

// Returns the worst card that has a problem, or else the tightest.
pub fn Survey.worst(self) -> Size? {
  if @listed.first() is some(worst) {
    worst
  } else {
    @verdicts.find_max_by(verdict => verdict.fullest)
  }
}
