// The history of the cards by the look of both sides. It adds one thing to the plain rule: a card
// that was last printed without its back needs printing again.
import ./deck { Quantity }
import ./history { Current, History, Identity, Status, identities, is_on_sheets, tally }

pub data TwoSidedHistory {
  printed: History = History {},
  backless: Set<Text> = Set(),  // the names of the cards that still need their backs
}

pub spec fn TwoSidedHistory.counts_as_changed(self, card: Identity, cards: [Current]) -> Bool {
  @printed.counts_as_changed(card, cards) or @lacks_back(card, cards)
}

// A card that was last printed without its back can't pass on the strength of another row's copies.
// Another row of that name may still have its own.
pub spec fn TwoSidedHistory.lacks_back(self, card: Identity, cards: [Current]) -> Bool {
  @backless.has(card.name) and @is_outnumbered(card, cards)
}

// Says that the list has more rows with this name and look than were printed.
spec fn TwoSidedHistory.is_outnumbered(self, card: Identity, cards: [Current]) -> Bool {
  identities(cards).count(each => each == card) > @printed.cards.count(each => each == card)
}

fn TwoSidedHistory.find_changed(self, cards: [Current]) -> List<Bool> {
  claim result.size == cards.size
  claim every at, card in cards { result[at] == @counts_as_changed(card.identity, cards) }

  is_changed = @printed.find_changed(cards)

  // The plain rule already marks nearly every card that lacks its back, so this seldom counts rows.
  var is_in_doubt = false
  for at, card in cards {
    if not is_changed[at] and @backless.has(card.identity.name) { is_in_doubt = true }
  }

  if not is_in_doubt { return is_changed }

  (earlier, now) = (tally(@printed.cards), tally(identities(cards)))
  List.filled_by(cards.size, at => {
    row = cards[at].identity
    is_changed[at]
      or (@backless.has(row.name) and (now.get(row) else 0) > (earlier.get(row) else 0))
  })
}

pub fn TwoSidedHistory.statuses(self, cards: [Current]) -> List<Status> {
  claim result.size == cards.size
  claim every at, card in cards {
    (result[at] is :changed) == @counts_as_changed(card.identity, cards)
  }

  claim every at, card in cards {
    if @printed.cards.has(card.identity) and not @lacks_back(card.identity, cards) {
      result[at] is not :changed
    }
  }

  claim every at, card in cards {
    if @printed.cards.all(noted => noted.look != card.identity.look) { result[at] is :changed }
  }

  claim @printed.marks_shortages(cards, result)

  @printed.statuses_given(cards, @find_changed(cards))
}

// Says what a printing of so many copies of each card, with their backs, does to the marks.
pub spec fn TwoSidedHistory.records(
  self,
  before: TwoSidedHistory,
  cards: [Current],
  copies: [Quantity],
) -> Bool {
  copies.size == cards.size and every card in cards {
    was_printed = is_on_sheets(card.identity, cards, copies)
    @counts_as_changed(card.identity, cards)
      == (before.counts_as_changed(card.identity, cards) and not was_printed)
  }
}

// Says that the card is changed, and that no spare copies could serve it, however many there were.
spec fn TwoSidedHistory.is_waiting(self, card: Identity, cards: [Current]) -> Bool {
  @printed.is_waiting(card, cards) or @lacks_back(card, cards)
}

// Returns the history once so many copies of each card have been printed with their backs.
pub fn TwoSidedHistory.after_printing(
  self,
  cards: [Current],
  copies: [Quantity],
) -> TwoSidedHistory {
  require copies.size == cards.size

  // The cards that were printed are no longer changed, and no other card gains or loses that mark.
  claim result.records(self, cards, copies)
  claim every name in result.backless { @backless.has(name) }

  // Each card's mark then rests on its own notes alone.
  claim every card in cards {
    result.printed.is_noted(card.identity, cards) or result.is_waiting(card.identity, cards)
  }

  // No look is ever noted that hasn't been on paper.
  claim every noted in result.printed.cards {
    @printed.cards.any(earlier => earlier.look == noted.look)
      or any at, card in cards { card.identity == noted and copies[at] > 0 }
  }

  noted = history.rows_on_paper(cards, copies, @find_changed(cards))
  are_noted = Set.of(noted)
  waiting = identities(cards).filter(card => @backless.has(card.name) and not are_noted.has(card))
  after = TwoSidedHistory {
    printed: @printed.with_noted(noted, cards, copies),
    backless: Set.of(waiting.map(card => card.name)),
  }

  prove every card in cards {
    not noted.has(card.identity) or after.printed.is_noted(card.identity, cards)
  }

  prove every card in cards {
    noted.has(card.identity)
      or not @backless.has(card.identity.name)
      or after.lacks_back(card.identity, cards)
  }

  prove every card in cards {
    noted.has(card.identity) or after.is_waiting(card.identity, cards)
  }

  after
}

// Returns the history once so many copies of each card have been printed without their backs. Those
// take the place of the copies that had them.
pub fn TwoSidedHistory.after_losing_backs(
  self,
  cards: [Current],
  copies: [Quantity],
) -> TwoSidedHistory {
  require copies.size == cards.size

  // The cards that were printed now need their backs, and no other card gains or loses its mark.
  claim every at, card in cards { copies[at] == 0 or result.lacks_back(card.identity, cards) }
  claim every card in cards {
    result.counts_as_changed(card.identity, cards)
      == (@counts_as_changed(card.identity, cards) or is_on_sheets(card.identity, cards, copies))
  }

  // No back is noted that hadn't been printed, and none is forgotten of a card that's left out.
  claim every noted in result.printed.cards {
    @printed.cards.any(earlier => earlier.look == noted.look)
  }

  claim every card in cards {
    result.counts_as_changed(card.identity, cards) or result.printed.cards.has(card.identity)
  }

  var on_sheets = Set<Identity>()
  for at, card in cards {
    invariant every done in 0..at { copies[done] == 0 or on_sheets.has(cards[done].identity) }
    invariant every row in on_sheets { is_on_sheets(row, cards, copies) }

    if copies[at] > 0 { on_sheets.add(card.identity) }
  }

  var remaining = @after_printing(cards, copies).without_backs_of(on_sheets, cards)
  looks = Set.of(remaining.printed.cards.map(noted => noted.look))
  remaining.printed.copies = @printed.copies
  remaining.printed.copies.retain((look, _) => looks.has(look))
  remaining
}

// Forgets those rows, and the earlier looks of their names.
fn TwoSidedHistory.without_backs_of(
  self,
  rows: Set<Identity>,
  cards: [Current],
) -> TwoSidedHistory {
  claim every noted in result.printed.cards { @printed.cards.has(noted) and not rows.has(noted) }
  claim every card in cards {
    not rows.has(card.identity) or result.lacks_back(card.identity, cards)
  }

  claim every card in cards {
    rows.has(card.identity)
      or not @printed.is_noted(card.identity, cards)
      or result.printed.is_noted(card.identity, cards)
  }

  claim every card in cards {
    not @is_waiting(card.identity, cards) or result.is_waiting(card.identity, cards)
  }

  names = Set.of(rows.keys().map(row => row.name))
  others = Set.of(identities(cards).filter(card => not rows.has(card)))
  kept = @printed.cards.filter(noted => not names.has(noted.name) or others.has(noted))
  TwoSidedHistory { printed: History { ..@printed, cards: kept }, backless: @backless.union(names) }
}
