// What the designer is working on. This module knows nothing about the screen or the disk.
import ./deck { Card, Deck, Quantity }
import ./history { Status }
import ./layout { lay_out }
import ./ledger { Ledger }
import ./survey { Survey }
import ./template { Frame, Template }

// A design to go back to, and the frame that was selected in it.
data Version { design: Frozen<Template>, selected: Size }

// The large fields are Frozen because the state is copied at every key.
pub type App {
  pub readonly deck: Frozen<Deck>,
  pub readonly design: Template,
  pub readonly survey: Frozen<Survey>,
  pub readonly ledger: Frozen<Ledger>,
  pub readonly selected: Size = 0,  // a frame, unless there are none
  pub readonly shown: Size = 0,     // a card, unless there are none
  past: List<Version> = [],
  future: List<Version> = [],
}
  // The list of cards that don't fit and the warnings are never out of date.
  claim identical(@survey.value, Survey.of(@design, @deck.cards))
  // Only a printing changes what counts as printed.
  claim every method except [note_printing] { identical(@ledger, old @ledger) }

pub fn App.new(take deck: Deck, take design: Template, take printed: Ledger = Ledger {}) -> App {
  claim identical(result.deck.value, old deck) and identical(result.design, old design)
  claim identical(result.ledger.value, old printed)

  found = Survey.of(design, deck.cards)
  shown = found.worst() else 0
  App { deck: Frozen.of(deck), design, survey: Frozen.of(found), ledger: Frozen.of(printed), shown }
}

pub fn App.selected_frame(self) -> Frame? { @design.frames.get(@selected) }
pub fn App.shown_card(self) -> Card? { @deck.cards.get(@shown) }

pub fn App.statuses(self) -> List<Status> {
  // With faces only, no card is changed that wouldn't be with its back.
  claim every at, status in result {
    status is not :changed or @ledger.counts_as_changed(at, @survey.current, :faces_and_backs)
  }

  @ledger.statuses(@survey.current, @design.sides)
}

pub fn App.ledger_after(self, copies: [Quantity]) -> Ledger {
  require copies.size == @deck.cards.size
  claim result.records(@ledger.value, @survey.current, @design.sides, copies)

  // The cards that were printed lose their `*`, and no other card gains or loses one.
  claim if result.statuses(@survey.current, @design.sides) returns after
      and @statuses() returns before {
    every at, status in after {
      (status is :changed)
        == (before[at] is :changed and not @survey.current.is_printed(at, @design.sides, copies))
    }
  }

  // Each card that's printed without its back then needs it.
  claim if @design.sides is :faces_only {
    every at, card in @survey.current.with_backs {
      copies[at] == 0 or result.by_both_sides.lacks_back(card.identity, @survey.current.with_backs)
    }
  }

  @ledger.after_printing(@survey.current, @design.sides, copies)
}

pub fn App.note_printing(edit self, take printed: Ledger) { @ledger = Frozen.of(printed) }

pub fn App.select(edit self, frame: Size) { @selected = frame }
pub fn App.show(edit self, card: Size) { @shown = card }
pub fn App.show_worst(edit self) { @shown = @survey.worst() else 0 }

pub fn App.step_frame(edit self, by: Int) {
  if not @design.frames.is_empty() { @selected = (@selected + by).floor_mod(@design.frames.size) }
}

// Returns the cards that have problems, the worst first, and then the rest as the list has them.
pub fn App.card_order(self) -> List<Size> {
  // The screen's list begins with every card that has a problem.
  claim @survey.listed.is_prefix_of(result)

  var order = copy @survey.listed
  for at, verdict in @survey.verdicts {
    if verdict.problems.is_empty() { order.push(at) }
  }

  order
}

pub fn App.step_card(edit self, by: Int) {
  order = @card_order()
  if order.find(@shown) is some(place) { @shown = order[(place + by).floor_mod(order.size)] }
}

// Takes up a new version of the card list, and stays on the same card if it's still there.
pub fn App.reload(edit self, take deck: Deck) {
  claim identical(@deck.value, old deck) and identical(@design, old @design)

  name = @shown_card()?.name
  is_in_place = deck.cards.get(@shown)?.name == name
  same_card = if is_in_place { @shown } else { deck.cards.find_where(card => card.name == name) }
  @survey = Frozen.of(Survey.of(@design, deck.cards))
  @deck = Frozen.of(deck)
  @shown = same_card else @survey.worst() else 0
}

// Says that no card fits the selected frame worse than the one that's shown.
spec fn App.shows_worst_fit(self) -> Bool {
  if @selected < @design.frames.size and not @deck.cards.is_empty() {
    @shown < @deck.cards.size and every verdict in @survey.verdicts {
      verdict.fits[@selected] <= @survey.verdicts[@shown].fits[@selected]
    }
  } else {
    true
  }
}

spec fn App.loses_text_in(self, frame: Size, card: Card) -> Bool {
  lay_out(@design, card).face[frame].is_cut()
}

spec fn App.fails_in(self, frame: Size, card: Card) -> Bool {
  not lay_out(@design, card).problems_in_frame(frame, card).is_empty()
}

// Says that the card that's shown doesn't make the selected frame seem better than it is, however
// the cards are ranked.
spec fn App.hides_no_failure(self) -> Bool {
  if @selected >= @design.frames.size { return true }
  every card in @deck.cards {
    @shown < @deck.cards.size
      and (not @loses_text_in(@selected, card) or @loses_text_in(@selected, @deck.cards[@shown]))
      and (not @fails_in(@selected, card)
        or (@fails_in(@selected, @deck.cards[@shown]) and @survey.listed.has(@shown)))
  }
}

// Says that among the cards that fail as it does, the one that's shown has the smallest type in the
// selected frame, and is the fullest of those with that size.
spec fn App.shows_smallest_type(self) -> Bool {
  if @selected >= @design.frames.size or @deck.cards.is_empty() { return true }
  @shown < @deck.cards.size and every verdict in @survey.verdicts {
    (fit, shown) = (verdict.fits[@selected], @survey.verdicts[@shown].fits[@selected])
    if fit.is_cut == shown.is_cut and fit.has_problem == shown.has_problem {
      fit.size > shown.size or (fit.size == shown.size and fit.fill <= shown.fill)
    }
  }
}

fn App.adopt(edit self, take design: Template, selected: Size) {
  claim @design == old design and @shows_worst_fit()
  claim @hides_no_failure()
  claim @shows_smallest_type()

  @survey = Frozen.of(Survey.of(design, @deck.cards))
  @design = design
  @selected = min(selected, max(@design.frames.size - 1, 0))
  @shown = if @design.frames.is_empty() { 0 } else { @survey.worst_in(@selected) else 0 }
}

fn App.version(self) -> Version { Version { design: Frozen.of(@design), selected: @selected } }

// Every change to the design comes through here, so that it can be undone.
pub fn App.revise(edit self, change: fn(edit Template)) {
  var design = copy @design
  change(edit design)
  if design != @design {
    @past.push(@version())
    @future.clear()
  }

  // A frame that was added is the one that she'll want to place.
  selected = if design.frames.size > @design.frames.size {
    design.frames.size - 1
  } else {
    @selected
  }

  @adopt(design, selected)
}

pub fn App.undo(edit self) {
  earlier = @past.pop() else return
  @future.push(@version())
  @adopt(earlier.design.value, earlier.selected)
}

pub fn App.redo(edit self) {
  later = @future.pop() else return
  @past.push(@version())
  @adopt(later.design.value, later.selected)
}

fn App.revise_selected(edit self, change: fn(edit Template, Size)) {
  at = @selected
  if at < @design.frames.size { @revise((edit design) => change(edit design, at)) }
}

pub fn App.move_frame(edit self, right: Int, down: Int) {
  @revise_selected((edit design, at) => design.move(at, right, down))
}

pub fn App.resize_frame(edit self, wider: Int, taller: Int) {
  claim @shows_worst_fit() and @hides_no_failure() and @shows_smallest_type()
  claim @selected == old @selected or old @selected >= (old @design).frames.size

  @revise_selected((edit design, at) => design.resize(at, wider, taller))
}

pub fn App.change_frame(edit self, change: fn(edit Frame)) {
  @revise_selected((edit design, at) => design.change(at, change))
}

pub fn App.remove_frame(edit self) { @revise_selected((edit design, at) => design.remove(at)) }
