// What the deck looked like when it was last printed, and which cards have changed since.
import json { Json }
import ./artwork { Look }
import ./deck { Quantity }

pub data Identity { name: Text, look: Look }

// A card as it is now.
pub data Current { identity: Identity, quantity: Quantity }

// `copies` is how many cards of each look the designer has.
pub data History { cards: List<Identity> = [], copies: Map<Look, u32> = Map() }

pub History is Json

// A card is `short` if it looks the same, but the list asks for more copies than were printed.
pub type Status = unchanged | short | changed

// A card is unchanged if its look was printed for it, or for a row that has since been renamed,
// changed or removed. Names alone can't say, since a name needn't be printed, or be unique. But if
// its name was printed with another look, it may have been edited, so the copies have to go round.
pub spec fn History.counts_as_changed(self, card: Identity, cards: [Current]) -> Bool {
  has_too_few = copies_with(card.look, cards) > @copies_of(card.look)
  not @cards.has(card)
    and (not @has_spare_look(card.look, cards)
      or (@has_spare_name(card.name, cards) and has_too_few))
}

spec fn History.has_spare_look(self, look: Look, cards: [Current]) -> Bool {
  any printed in @cards { printed.look == look and @is_spare(printed, cards) }
}

spec fn History.has_spare_name(self, name: Text, cards: [Current]) -> Bool {
  any printed in @cards { printed.name == name and @is_spare(printed, cards) }
}

spec fn copies_with(look: Look, cards: [Current]) -> Int {
  cards.sum(card => if card.identity.look == look { card.quantity } else { 0 })
}

// Says that more rows were printed with this name and look than the list has now.
spec fn History.is_spare(self, printed: Identity, cards: [Current]) -> Bool {
  @cards.count(each => each == printed) > identities(cards).count(each => each == printed)
}

fn History.find_changed(self, cards: [Current]) -> List<Bool> {
  claim result.size == cards.size
  claim every at, card in cards { result[at] == @counts_as_changed(card.identity, cards) }

  were_printed = Set.of(@cards)
  spares = @spares(cards)
  spare_looks = Set.of(spares.map(spare => spare.look))
  spare_names = Set.of(spares.map(spare => spare.name))

  // The two sets answer the rule's two questions about spares.
  prove every look: Look { spare_looks.has(look) == @has_spare_look(look, cards) }
  prove every name: Text { spare_names.has(name) == @has_spare_name(name, cards) }

  wanted = copies_wanted(cards)
  cards.map(card => {
    Identity { name, look } = card.identity
    has_too_few = (wanted.get(look) else 0) > @copies_of(look)
    not were_printed.has(card.identity)
      and (not spare_looks.has(look) or (spare_names.has(name) and has_too_few))
  })
}

fn copies_wanted(cards: [Current]) -> Map<Look, Int> {
  claim every look: Look { (result.get(look) else 0) == copies_with(look, cards) }

  var wanted = Map<Look, Int>()
  for at, card in cards {
    invariant every look: Look { (wanted.get(look) else 0) == copies_with(look, cards[..at]) }

    wanted.get_or_insert(card.identity.look, 0) += card.quantity
  }

  wanted
}

// Returns what was printed for the rows that the list no longer has.
fn History.spares(self, cards: [Current]) -> List<Identity> {
  claim every printed: Identity { result.has(printed) == @is_spare(printed, cards) }

  (earlier, now) = (tally(@cards), tally(identities(cards)))
  @cards.filter(printed => (earlier.get(printed) else 0) > (now.get(printed) else 0))
}

fn identities(cards: [Current]) -> List<Identity> { cards.map(card => card.identity) }

fn tally(rows: [Identity]) -> Map<Identity, Int> {
  claim every row: Identity { (result.get(row) else 0) == rows.count(each => each == row) }

  var counts = Map<Identity, Int>()
  for at, next in rows {
    invariant every row: Identity {
      (counts.get(row) else 0) == rows[..at].count(each => each == row)
    }

    counts.increment(next)
  }

  counts
}

spec fn History.copies_for_unchanged(self, look: Look, cards: [Current]) -> Int {
  cards.sum(each => @copies_if_unchanged(each, look, cards))
}

spec fn History.copies_if_unchanged(self, card: Current, look: Look, cards: [Current]) -> Int {
  if card.identity.look == look and not @counts_as_changed(card.identity, cards) {
    card.quantity
  } else {
    0
  }
}

pub fn History.statuses(self, cards: [Current]) -> List<Status> {
  claim result.size == cards.size
  claim every at, card in cards {
    (result[at] is :changed) == @counts_as_changed(card.identity, cards)
  }

  claim every at, card in cards {
    if @cards.has(card.identity) { result[at] is not :changed }
  }

  claim every at, card in cards {
    if @cards.all(printed => printed.look != card.identity.look) { result[at] is :changed }
  }

  // Among the cards that aren't changed, those that share a look share its copies.
  claim every at, card in cards {
    (result[at] is :short)
      == (result[at] is not :changed
        and @copies_for_unchanged(card.identity.look, cards) > @copies_of(card.identity.look))
  }

  is_changed = @find_changed(cards)
  var wanted = Map<Look, Int>()
  for at, card in cards {
    invariant every look: Look {
      (wanted.get(look) else 0) == cards[..at].sum(each => @copies_if_unchanged(each, look, cards))
    }

    if not is_changed[at] { wanted.get_or_insert(card.identity.look, 0) += card.quantity }
  }

  List.filled_by(cards.size, at => {
    look = cards[at].identity.look
    is_short = (wanted.get(look) else 0) > @copies_of(look)
    if is_changed[at] { Status.changed } else if is_short { Status.short } else { Status.unchanged }
  })
}

// Replaces each look that's a key of `new_looks`. Looks that become one pool their copies.
pub fn History.with_looks(self, new_looks: Map<Look, Look>) -> History {
  var copies = Map<Look, u32>()
  for look, count in @copies {
    copies.get_or_insert(new_looks.get(look) else look, 0) += count
  }

  cards = @cards.map(card => Identity { ..card, look: new_looks.get(card.look) else card.look })
  History { cards, copies }
}

fn History.copies_of(self, look: Look) -> Int { Int(@copies.get(look) else 0) }

// Rows with one name and one look can't be told apart, so a copy of one is a copy of each.
spec fn is_on_sheets(row: Identity, cards: [Current], copies: [Quantity]) -> Bool {
  any at, card in cards { card.identity == row and at < copies.size and copies[at] > 0 }
}

// Says what a printing of so many copies of each card does to the marks.
pub spec fn History.records(self, before: History, cards: [Current], copies: [Quantity]) -> Bool {
  copies.size == cards.size and every card in cards {
    was_printed = is_on_sheets(card.identity, cards, copies)
    @counts_as_changed(card.identity, cards)
      == (before.counts_as_changed(card.identity, cards) and not was_printed)
  }
}

// Returns the history once so many copies of each card have been printed. It forgets the looks of
// the cards that have been replaced or removed.
pub fn History.after_printing(self, cards: [Current], copies: [Quantity]) -> History {
  require copies.size == cards.size

  // The cards that were printed are no longer changed, and no other card gains or loses that mark.
  claim result.records(self, cards, copies)

  // No look is ever noted that hasn't been on paper.
  claim every noted in result.cards {
    @cards.any(printed => printed.look == noted.look)
      or any at, card in cards { card.identity == noted and copies[at] > 0 }
  }

  noted = @noted_cards(cards, copies)
  kept = @not_yet_replaced(cards, noted)
  History { cards: noted + kept, copies: @copies_after(cards, copies, noted, kept) }
}

// Returns the rows that are on paper once so many copies of each card have been printed.
fn History.noted_cards(self, cards: [Current], copies: [Quantity]) -> List<Identity> {
  require copies.size == cards.size
  claim every row: Identity {
    result.has(row)
      == (identities(cards).has(row)
        and (is_on_sheets(row, cards, copies) or not @counts_as_changed(row, cards)))
  }

  claim every row: Identity {
    result.count(each => each == row) <= identities(cards).count(each => each == row)
  }

  is_changed = @find_changed(cards)
  var on_paper = Set<Identity>()
  for at, card in cards {
    invariant every done in 0..at {
      if copies[done] > 0 or not is_changed[done] { on_paper.has(cards[done].identity) }
    }

    invariant every row in on_paper {
      is_on_sheets(row, cards, copies) or not @counts_as_changed(row, cards)
    }

    if copies[at] > 0 or not is_changed[at] { on_paper.add(card.identity) }
  }

  identities(cards).filter(row => on_paper.has(row))
}

// Returns what was last printed for the changed cards that a printing leaves out. Their old copies
// are still theirs, unless another card has taken their look or been printed under their name.
fn History.not_yet_replaced(self, cards: [Current], noted: [Identity]) -> List<Identity> {
  claim every kept in result {
    @cards.has(kept)
      and not noted.has(kept)
      and every card in cards { card.identity.look != kept.look or @cards.has(card.identity) }
  }

  (were_printed, are_noted) = (Set.of(@cards), Set.of(noted))
  novel = identities(cards).filter(card => not were_printed.has(card))
  left_out = Set.of(novel.filter(card => not are_noted.has(card)).map(card => card.name))
  replaced = Set.of(novel.filter(card => are_noted.has(card)).map(card => card.name))
  taken = Set.of(novel.map(card => card.look))
  @cards.filter(
    printed => not are_noted.has(printed)
      and left_out.has(printed.name)
      and not replaced.has(printed.name)
      and not taken.has(printed.look)
  )
}

// Returns how many copies she has of each look that's noted or kept.
fn History.copies_after(
  self,
  cards: [Current],
  copies: [Quantity],
  noted: [Identity],
  kept: [Identity],
) -> Map<Look, u32> {
  are_noted = Set.of(noted)
  wanted = copies_wanted(cards.filter(card => are_noted.has(card.identity)))
  var added = Map<Look, Int>(), counts = Map<Look, u32>()
  for at, card in cards { added.get_or_insert(card.identity.look, 0) += copies[at] }

  // Reprinted copies take the place of old ones, and don't count as spares.
  for row in noted + kept {
    (had, count) = (@copies_of(row.look), added.get(row.look) else 0)
    counts[row.look] =
      u32(if count == 0 { had } else { min(had + count, wanted.get(row.look) else 0) })
  }

  counts
}
