// Decides how many of each card to print, and puts together what the PDF is drawn from.
import ./app { App }
import ./artwork { Artwork }
import ./deck { Card, Quantity }
import ./history { Status }
import ./layout { lay_out }
import ./ledger { Ledger }
import ./pdf { Job }
import ./sheets { Setup, cards_on, is_sound }
import ./survey { Survey, nothing_is_lost }
import ./template { Template }

pub type Scope = everything | changed | changed_or_short

table is_included(scope: Scope, status: Status) -> Bool {
  :everything       | _        => true
  _                 | :changed => true
  :changed_or_short | :short   => true
  _                 | _        => false
}

pub spec fn copies_due(card: Card, status: Status, scope: Scope) -> Quantity? {
  match scope {
    :everything => card.quantity
    :changed => if status is :changed { card.quantity } else { 0 }
    :changed_or_short => if status is :unchanged { 0 } else { card.quantity }
  }
}

// Returns the number of copies of each card, or none if any card doesn't state one.
pub fn quantities(cards: [Card], statuses: [Status], scope: Scope) -> List<Quantity>? {
  require statuses.size == cards.size
  claim (result is none) == cards.any(card => card.quantity is none)
  claim if result is some(copies) {
    copies.size == cards.size
      and every at, card in cards { copies_due(card, statuses[at], scope) == copies[at] }
  }

  var copies = List<Quantity>()
  for at, card in cards {
    quantity = try card.quantity
    copies.push(if is_included(scope, statuses[at]) { quantity } else { 0 })
  }

  copies
}

fn setup_of(design: Template) -> Setup {
  Setup { card: design.card, paper: design.paper, flip: design.flip }
}

pub spec fn copies_in(job: Job, card: Int) -> Int {
  cards_on(job.sheets).count(each => each == card)
}

// Says that the sheets have each card of the scope in its stated quantity, and no other card.
pub spec fn has_cards_due(job: Job, app: App, scope: Scope) -> Bool {
  (every at in cards_on(job.sheets) { at < app.deck.cards.size })
    and every at, card in app.deck.cards {
      copies_due(card, app.statuses()[at], scope) is some(due) and copies_in(job, at) == due
    }
}

// Says that the sheets are for the design's paper, flip and sides, with each back behind its face.
pub spec fn lines_up(job: Job, design: Template) -> Bool {
  job.setup.card == design.card
    and job.setup.paper == design.paper
    and job.setup.flip == design.flip
    and job.sides == design.sides
    and every sheet in job.sheets { is_sound(sheet, job.setup) }
}

// Says that each card on the sheets is drawn from its own layout.
pub spec fn draws_the_deck(job: Job, app: App) -> Bool {
  every at in cards_on(job.sheets) { is_drawn(job.artworks, app, at) }
}

spec fn is_drawn(artworks: Map<Size, Artwork>, app: App, at: Int) -> Bool {
  0 <= at < app.deck.cards.size
    and artworks.get(at) is some(artwork)
    and artwork == Artwork.of(lay_out(app.design, app.deck.cards[at]))
}

// The artwork that a card is drawn from has just the ink of its layout, has the look that the card
// is marked and noted by, and loses none of its text unless the card is listed.
pub proof fn prints_as_surveyed(app: App, at: Size) {
  require at < app.deck.cards.size
  claim if Survey.of(app.design, app.deck.cards) returns _
      and lay_out(app.design, app.deck.cards[at]) returns laid_out
      and Artwork.of(laid_out) returns artwork {
    artwork.is_ink_of(laid_out)
      and artwork.look() == app.survey.verdicts[at].looks.for_sides(app.design.sides)
      and (app.survey.listed.has(at) or nothing_is_lost(app.design, app.deck.cards[at], laid_out))
  }
}

// Says that the cards on the sheets are no longer changed, and that no other card's mark moves.
pub spec fn is_noted(job: Job, app: App, noted: Ledger) -> Bool {
  any copies: List<Quantity> {
    noted.records(app.ledger.value, app.survey.current, app.design.sides, copies)
      and every at, quantity in copies { copies_in(job, at) == quantity }
  }
}

pub fn job_for(app: App, copies: [Quantity]) -> Job {
  require copies.size == app.deck.cards.size
  claim every at, quantity in copies { copies_in(result, at) == quantity }
  claim lines_up(result, app.design) and draws_the_deck(result, app)
  claim result.sheets == sheets.impose(copies, setup_of(app.design))

  var artworks = Map<Size, Artwork>()
  for at, card in app.deck.cards {
    invariant every done in 0..at { copies[done] == 0 or is_drawn(artworks, app, done) }

    if copies[at] > 0 { artworks[at] = Artwork.of(lay_out(app.design, card)) }
  }

  setup = setup_of(app.design)
  imposed = sheets.impose(copies, setup)
  prove every at in cards_on(imposed) { cards_on(imposed).count(each => each == at) > 0 }
  prove every at in cards_on(imposed) { at < copies.size and copies[at] > 0 }
  Job { setup, sides: app.design.sides, sheets: imposed, artworks }
}

// Two designs that differ only in their backs, and in whether those print, have the same places on
// their sheets, and give a card the same face.
pub proof fn backs_leave_faces_alone(ours: Template, theirs: Template, card: Card) {
  require ours.card == theirs.card and identical(ours.frames, theirs.frames)
  require ours.paper == theirs.paper and ours.flip == theirs.flip
  claim setup_of(ours) == setup_of(theirs)
  claim if lay_out(ours, card) returns a
      and lay_out(theirs, card) returns b
      and Artwork.of(a) returns this
      and Artwork.of(b) returns that {
    this.size == that.size and this.face == that.face
  }
}

pub fn describe(design: Template, copies: [Quantity]) -> Text {
  total = copies.sum(quantity => Int(quantity))
  sheet_count = total.ceil_div(setup_of(design).cards_per_sheet())
  "{total.with_noun("copy", "copies")} on {sheet_count.with_noun("sheet", "sheets")}"
}

pub fn instructions(design: Template) -> Text {
  paper = "{design.paper.title} paper"
  if design.sides.has_backs() {
    "Print it at actual size on both sides of {paper}, flipped on the {design.flip.title}."
  } else {
    "Print it at actual size on one side of {paper}."
  }
}
