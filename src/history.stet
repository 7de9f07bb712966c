// What the deck looked like when it was last printed, and which cards have changed since.
import json { Json }
import ./artwork { Look }
import ./deck { Quantity }

pub data Identity { name: Text, look: Look }

// A card as it is now.
pub data Current { identity: Identity, quantity: Quantity }

// `copies` is how many cards of each look the designer has.
pub data History { cards: List<Identity> = [], copies: Map<Look, u32> = Map() }

pub History is Json { is_saved = true }

// A card is `short` if it looks the same, but the list asks for more copies than were printed.
pub type Status = unchanged | short | changed

// A card is unchanged if its look was printed for it, or for a row that has since been renamed,
// changed or removed. Names alone can't say, since a name needn't be printed, or be unique. But if
// its name was printed with another look, it may have been edited, so the copies have to go round.
pub spec fn History.counts_as_changed(self, card: Identity, cards: [Current]) -> Bool {
  has_spare = any printed in @cards { printed.look == card.look and @is_spare(printed, cards) }
  had_other_look = any printed in @cards { printed.name == card.name and @is_spare(printed, cards) }
  wanted = cards.sum(each => if each.identity.look == card.look { each.quantity } else { 0 })
  not @cards.has(card) and (not has_spare or (had_other_look and wanted > @copies_of(card.look)))
}

// Says that more rows were printed with this name and look than the list has now.
spec fn History.is_spare(self, printed: Identity, cards: [Current]) -> Bool {
  @cards.count(each => each == printed) > cards.count(card => card.identity == printed)
}

fn History.find_changed(self, cards: [Current]) -> List<Bool> {
  claim result.size == cards.size
  claim every at, card in cards { result[at] == @counts_as_changed(card.identity, cards) }

  were_printed = Set.of(@cards)
  spares = @spares(cards)
  spare_looks = Set.of(spares.map(spare => spare.look))
  spare_names = Set.of(spares.map(spare => spare.name))
  var wanted = Map<Look, Int>()
  for card in cards { wanted.get_or_insert(card.identity.look, 0) += card.quantity }
  cards.map(card => {
    Identity { name, look } = card.identity
    has_too_few = (wanted.get(look) else 0) > @copies_of(look)
    not were_printed.has(card.identity)
      and (not spare_looks.has(look) or (spare_names.has(name) and has_too_few))
  })
}

// Returns what was printed for the rows that the list no longer has.
fn History.spares(self, cards: [Current]) -> List<Identity> {
  claim every printed: Identity { result.has(printed) == @is_spare(printed, cards) }

  var surplus = Map<Identity, Int>()
  for printed in @cards { surplus.get_or_insert(printed, 0) += 1 }
  for card in cards { surplus.get_or_insert(card.identity, 0) -= 1 }
  @cards.filter(printed => (surplus.get(printed) else 0) > 0)
}

pub fn History.statuses(self, cards: [Current]) -> List<Status> {
  claim result.size == cards.size
  claim every at, card in cards {
    (result[at] is :changed) == @counts_as_changed(card.identity, cards)
  }

  claim every at, card in cards {
    if @cards.has(card.identity) { result[at] is not :changed }
  }

  claim every at, card in cards {
    if @cards.all(printed => printed.look != card.identity.look) { result[at] is :changed }
  }

  is_changed = @find_changed(cards)
  var wanted = Map<Look, Int>()
  for at, card in cards {
    if not is_changed[at] { wanted.get_or_insert(card.identity.look, 0) += card.quantity }
  }

  List.filled_by(cards.size, at => {
    look = cards[at].identity.look
    is_short = (wanted.get(look) else 0) > @copies_of(look)
    if is_changed[at] { Status.changed } else if is_short { Status.short } else { Status.unchanged }
  })
}

fn History.copies_of(self, look: Look) -> Int { Int(@copies.get(look) else 0) }

// Says what a printing of so many copies of each card does to the marks.
pub spec fn History.records(self, before: History, cards: [Current], copies: [Quantity]) -> Bool {
  copies.size == cards.size and every card in cards {
    // Rows with one name and one look can't be told apart, so a copy of one is a copy of each.
    was_printed = any other_at, other in cards {
      other.identity == card.identity and copies[other_at] > 0
    }

    @counts_as_changed(card.identity, cards)
      == (before.counts_as_changed(card.identity, cards) and not was_printed)
  }
}

// Returns the history once so many copies of each card have been printed. It forgets the looks of
// the cards that have been replaced or removed.
pub fn History.after_printing(self, cards: [Current], copies: [Quantity]) -> History {
  require copies.size == cards.size

  // The cards that were printed are no longer changed, and no other card gains or loses that mark.
  claim result.records(self, cards, copies)

  // No look is ever noted that hasn't been on paper.
  claim every noted in result.cards {
    @cards.any(printed => printed.look == noted.look)
      or any at, card in cards { card.identity == noted and copies[at] > 0 }
  }

  is_changed = @find_changed(cards)
  var on_sheets = Set<Identity>()
  for at, card in cards {
    if copies[at] > 0 { on_sheets.add(card.identity) }
  }

  var next = History {}, wanted = Map<Look, Int>(), added = Map<Look, Int>()
  for at, card in cards {
    invariant every done in 0..at {
      (is_changed[done] and not on_sheets.has(cards[done].identity))
        or next.cards.has(cards[done].identity)
    }

    invariant every noted in next.cards {
      any done in 0..at {
        cards[done].identity == noted and (on_sheets.has(noted) or not is_changed[done])
      }
    }

    if is_changed[at] and not on_sheets.has(card.identity) { continue }
    next.cards.push(card.identity)
    wanted.get_or_insert(card.identity.look, 0) += card.quantity
    added.get_or_insert(card.identity.look, 0) += copies[at]
  }

  // Reprinted copies take the place of old ones, and don't count as spares.
  for look, count in added {
    had = @copies_of(look)
    total = wanted.get(look) else panic("both maps have the same looks")
    next.copies[look] = u32(if count == 0 { had } else { min(had + count, total) })
  }

  for printed in @not_yet_replaced(cards, Set.of(next.cards)) {
    next.cards.push(printed)
    _ = next.copies.get_or_insert(printed.look, u32(@copies_of(printed.look)))
  }

  next
}

// Returns what was last printed for the changed cards that a printing leaves out. Their old copies
// are still theirs, unless another card has taken their look or been printed under their name.
fn History.not_yet_replaced(self, cards: [Current], noted: Set<Identity>) -> List<Identity> {
  were_printed = Set.of(@cards)
  novel = cards.map(card => card.identity).filter(card => not were_printed.has(card))
  left_out = Set.of(novel.filter(card => not noted.has(card)).map(card => card.name))
  replaced = Set.of(novel.filter(card => noted.has(card)).map(card => card.name))
  taken = Set.of(novel.map(card => card.look))
  @cards.filter(
    printed => not noted.has(printed)
      and left_out.has(printed.name)
      and not replaced.has(printed.name)
      and not taken.has(printed.look)
  )
}
