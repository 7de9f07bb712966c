// What the deck looked like when it was last printed, and which cards have changed since. This is
// the plain rule, which knows nothing of a card's sides.
import ./artwork { Look }
import ./deck { Quantity }

pub data Identity { name: Text, look: Look }

// A card as it is now.
pub data Current { identity: Identity, quantity: Quantity }

pub data History {
  cards: List<Identity> = [],
  copies: Map<Look, u32> = Map(),  // how many cards of each look the designer has
}

// A card is `short` if it looks the same, but the list asks for more copies than were printed.
pub type Status = unchanged | short | changed

// A card is unchanged if its look was printed for it, or for a row that has since been renamed,
// changed or removed. Names alone can't say, since a name needn't be printed, or be unique. But if
// its name was printed with another look, it may have been edited, so the copies have to go round.
pub spec fn History.counts_as_changed(self, card: Identity, cards: [Current]) -> Bool {
  has_too_few = copies_with(card.look, cards) > @copies_of(card.look)
  not @cards.has(card)
    and (not @has_spare_look(card.look, cards)
      or (@has_spare_name(card.name, cards) and has_too_few))
}

pub spec fn History.has_spare_look(self, look: Look, cards: [Current]) -> Bool {
  any printed in @cards { printed.look == look and @is_spare(printed, cards) }
}

pub spec fn History.has_spare_name(self, name: Text, cards: [Current]) -> Bool {
  any printed in @cards { printed.name == name and @is_spare(printed, cards) }
}

spec fn copies_with(look: Look, cards: [Current]) -> Int {
  cards.sum(card => if card.identity.look == look { card.quantity } else { 0 })
}

// Says that more rows were printed with this name and look than the list has now.
pub spec fn History.is_spare(self, printed: Identity, cards: [Current]) -> Bool {
  @cards.count(each => each == printed) > identities(cards).count(each => each == printed)
}

pub fn History.find_changed(self, cards: [Current]) -> List<Bool> {
  claim result.size == cards.size
  claim every at, card in cards { result[at] == @counts_as_changed(card.identity, cards) }

  (earlier, now) = (tally(@cards), tally(identities(cards)))
  spares = @cards.filter(printed => (earlier.get(printed) else 0) > (now.get(printed) else 0))
  prove every printed: Identity { spares.has(printed) == @is_spare(printed, cards) }
  spare_looks = Set.of(spares.map(spare => spare.look))
  spare_names = Set.of(spares.map(spare => spare.name))

  // The two sets answer the rule's two questions about spares.
  prove every look: Look { spare_looks.has(look) == @has_spare_look(look, cards) }
  prove every name: Text { spare_names.has(name) == @has_spare_name(name, cards) }

  wanted = copies_wanted(cards)
  cards.map(card => {
    Identity { name, look } = card.identity
    has_too_few = (wanted.get(look) else 0) > @copies_of(look)
    not earlier.has(card.identity)
      and (not spare_looks.has(look) or (spare_names.has(name) and has_too_few))
  })
}

pub fn copies_wanted(cards: [Current]) -> Map<Look, Int> {
  claim every look: Look { (result.get(look) else 0) == copies_with(look, cards) }

  var wanted = Map<Look, Int>()
  for at, card in cards {
    invariant every look: Look { (wanted.get(look) else 0) == copies_with(look, cards[..at]) }

    wanted.get_or_insert(card.identity.look, 0) += card.quantity
  }

  wanted
}

pub fn identities(cards: [Current]) -> List<Identity> { cards.map(card => card.identity) }

pub fn tally(rows: [Identity]) -> Map<Identity, Int> {
  claim every row: Identity { (result.get(row) else 0) == rows.count(each => each == row) }
  claim every row: Identity { result.has(row) == rows.has(row) }

  var counts = Map<Identity, Int>()
  for next in rows { counts.increment(next) }

  counts
}

// Says that among the cards that aren't changed, those that share a look share its copies, and are
// short just if there are too few.
pub spec fn History.marks_shortages(self, cards: [Current], statuses: [Status]) -> Bool {
  statuses.size == cards.size and every at, card in cards {
    wanted = copies_for_unchanged(card.identity.look, cards, statuses.map(each => each is :changed))
    (statuses[at] is :short)
      == (statuses[at] is not :changed and wanted > @copies_of(card.identity.look))
  }
}

spec fn copies_for_unchanged(look: Look, cards: [Current], is_changed: [Bool]) -> Int {
  range_list(0, cards.size).sum(at => copies_if_unchanged(at, look, cards, is_changed))
}

spec fn copies_if_unchanged(at: Int, look: Look, cards: [Current], is_changed: [Bool]) -> Int {
  if cards.get(at) is some(card) and card.identity.look == look and is_changed.get(at) == false {
    card.quantity
  } else {
    0
  }
}

pub fn History.statuses(self, cards: [Current]) -> List<Status> {
  claim result.size == cards.size
  claim every at, card in cards {
    (result[at] is :changed) == @counts_as_changed(card.identity, cards)
  }

  claim every at, card in cards {
    if @cards.has(card.identity) { result[at] is not :changed }
  }

  claim every at, card in cards {
    if @cards.all(printed => printed.look != card.identity.look) { result[at] is :changed }
  }

  claim @marks_shortages(cards, result)

  @statuses_given(cards, @find_changed(cards))
}

// Returns the marks, once it's known which cards are changed.
pub fn History.statuses_given(self, cards: [Current], is_changed: [Bool]) -> List<Status> {
  require is_changed.size == cards.size
  claim result.map(status => status is :changed) == is_changed
  claim @marks_shortages(cards, result)

  var wanted = Map<Look, Int>()
  for at, card in cards {
    invariant every look: Look {
      (wanted.get(look) else 0)
        == range_list(0, at).sum(done => copies_if_unchanged(done, look, cards, is_changed))
    }

    if not is_changed[at] { wanted.get_or_insert(card.identity.look, 0) += card.quantity }
  }

  List.filled_by(cards.size, at => {
    look = cards[at].identity.look
    is_short = (wanted.get(look) else 0) > @copies_of(look)
    if is_changed[at] { Status.changed } else if is_short { Status.short } else { Status.unchanged }
  })
}

pub fn History.copies_of(self, look: Look) -> Int { Int(@copies.get(look) else 0) }

// Rows with one name and one look can't be told apart, so a copy of one is a copy of each.
pub spec fn is_on_sheets(row: Identity, cards: [Current], copies: [Quantity]) -> Bool {
  any at, card in cards { card.identity == row and at < copies.size and copies[at] > 0 }
}

// Says what a printing of so many copies of each card does to the marks.
pub spec fn History.records(self, before: History, cards: [Current], copies: [Quantity]) -> Bool {
  copies.size == cards.size and every card in cards {
    was_printed = is_on_sheets(card.identity, cards, copies)
    @counts_as_changed(card.identity, cards)
      == (before.counts_as_changed(card.identity, cards) and not was_printed)
  }
}

// Says that the card is noted once for each of its rows.
pub spec fn History.is_noted(self, card: Identity, cards: [Current]) -> Bool {
  @cards.count(each => each == card) == identities(cards).count(each => each == card)
}

// Says that the card is changed, and that no spare copies could serve it, however many there were.
pub spec fn History.is_waiting(self, card: Identity, cards: [Current]) -> Bool {
  not @cards.has(card) and not @has_spare_look(card.look, cards)
}

// Says that each card's mark rests on its own notes alone, as it does after a printing.
pub spec fn History.is_settled(self, cards: [Current]) -> Bool {
  every card in cards {
    @is_noted(card.identity, cards) or @is_waiting(card.identity, cards)
  }
}

// Returns the history once so many copies of each card have been printed.
pub fn History.after_printing(self, cards: [Current], copies: [Quantity]) -> History {
  require copies.size == cards.size

  // The cards that were printed are no longer changed, and no other card gains or loses that mark.
  claim result.records(self, cards, copies)
  claim result.is_settled(cards)

  // No look is ever noted that hasn't been on paper.
  claim every noted in result.cards {
    @cards.any(printed => printed.look == noted.look)
      or any at, card in cards { card.identity == noted and copies[at] > 0 }
  }

  noted = rows_on_paper(cards, copies, @find_changed(cards))
  after = @with_noted(noted, cards, copies)
  prove every card in cards {
    not noted.has(card.identity) or after.is_noted(card.identity, cards)
  }

  prove every card in cards {
    noted.has(card.identity) or after.is_waiting(card.identity, cards)
  }

  after
}

// Returns the history in which those rows are on paper, after a printing of so many copies of each
// card. It forgets the looks of the cards that have been replaced or removed.
pub fn History.with_noted(
  self,
  noted: [Identity],
  cards: [Current],
  copies: [Quantity],
) -> History {
  kept = @not_yet_replaced(cards, noted)
  History { cards: noted + kept, copies: @copies_after(cards, copies, noted, kept) }
}

// Returns the rows that are on paper once so many copies of each card have been printed.
pub fn rows_on_paper(cards: [Current], copies: [Quantity], is_changed: [Bool]) -> List<Identity> {
  require copies.size == cards.size and is_changed.size == cards.size
  claim every row: Identity {
    result.has(row) == any at, card in cards {
      card.identity == row and (copies[at] > 0 or not is_changed[at])
    }
  }

  claim every row: Identity {
    not result.has(row)
      or result.count(each => each == row) == identities(cards).count(each => each == row)
  }

  var on_paper = Set<Identity>()
  for at, card in cards {
    invariant every done in 0..at {
      if copies[done] > 0 or not is_changed[done] { on_paper.has(cards[done].identity) }
    }

    invariant every row in on_paper {
      any done in 0..at {
        cards[done].identity == row and (copies[done] > 0 or not is_changed[done])
      }
    }

    if copies[at] > 0 or not is_changed[at] { on_paper.add(card.identity) }
  }

  identities(cards).filter(row => on_paper.has(row))
}

// Returns what was last printed for the changed cards that a printing leaves out. Their old copies
// are still theirs, unless another card has taken their look or been printed under their name.
fn History.not_yet_replaced(self, cards: [Current], noted: [Identity]) -> List<Identity> {
  claim every kept in result {
    @cards.has(kept)
      and not noted.has(kept)
      and every card in cards { card.identity.look != kept.look or @cards.has(card.identity) }
  }

  claim every row: Identity {
    result.count(each => each == row) <= @cards.count(each => each == row)
  }

  (were_printed, are_noted) = (Set.of(@cards), Set.of(noted))
  novel = identities(cards).filter(card => not were_printed.has(card))
  left_out = Set.of(novel.filter(card => not are_noted.has(card)).map(card => card.name))
  replaced = Set.of(novel.filter(card => are_noted.has(card)).map(card => card.name))
  taken = Set.of(novel.map(card => card.look))
  @cards.filter(
    printed => not are_noted.has(printed)
      and left_out.has(printed.name)
      and not replaced.has(printed.name)
      and not taken.has(printed.look)
  )
}

// Returns how many copies she has of each look that's noted or kept.
fn History.copies_after(
  self,
  cards: [Current],
  copies: [Quantity],
  noted: [Identity],
  kept: [Identity],
) -> Map<Look, u32> {
  are_noted = Set.of(noted)
  wanted = copies_wanted(cards.filter(card => are_noted.has(card.identity)))
  var added = Map<Look, Int>(), counts = Map<Look, u32>()
  for at, card in cards { added.get_or_insert(card.identity.look, 0) += copies[at] }

  // Reprinted copies take the place of old ones, and don't count as spares.
  for row in noted + kept {
    (had, count) = (@copies_of(row.look), added.get(row.look) else 0)
    counts[row.look] =
      u32(if count == 0 { had } else { min(had + count, wanted.get(row.look) else 0) })
  }

  counts
}
