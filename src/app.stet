// What the designer is working on. This module knows nothing about the screen or the disk.
import ./deck { Card, Deck }
import ./survey { Survey }
import ./template { Frame, Template }

// The large fields are Frozen because the state is copied at every key.
pub type App {
  pub readonly deck: Frozen<Deck>,
  pub readonly design: Template,
  pub readonly survey: Frozen<Survey>,
  pub readonly selected: Size = 0,  // a frame, unless there are none
  pub readonly shown: Size = 0,     // a card, unless there are none
}
  // The list of cards that don't fit is never out of date.
  claim identical(@survey.value, Survey.of(@design, @deck.cards))

pub fn App.new(take deck: Deck, take design: Template) -> App {
  found = Survey.of(design, deck.cards)
  shown = found.worst() else 0
  App { deck: Frozen.of(deck), design, survey: Frozen.of(found), shown }
}

pub fn App.selected_frame(self) -> Frame? { @design.frames.get(@selected) }
pub fn App.shown_card(self) -> Card? { @deck.cards.get(@shown) }

pub fn App.select(edit self, frame: Size) { @selected = frame }
pub fn App.show(edit self, card: Size) { @shown = card }
pub fn App.show_worst(edit self) { @shown = @survey.worst() else 0 }

pub fn App.step_frame(edit self, by: Int) {
  if not @design.frames.is_empty() { @selected = (@selected + by).floor_mod(@design.frames.size) }
}

// Returns the cards that have problems, the worst first, and then the rest as the list has them.
pub fn App.card_order(self) -> List<Size> {
  var order = copy @survey.listed
  for at, verdict in @survey.verdicts {
    if verdict.problems.is_empty() { order.push(at) }
  }

  order
}

pub fn App.step_card(edit self, by: Int) {
  order = @card_order()
  if order.find(@shown) is some(place) { @shown = order[(place + by).floor_mod(order.size)] }
}
