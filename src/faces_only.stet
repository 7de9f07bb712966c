// What the marks for faces only learn from the marks by both sides, so that choosing faces only
// never makes a card changed.
import ./artwork { Look }
import ./history { Current, History, Identity, Status, copies_wanted, identities }

// Returns the history of faces, with what the cards' marks by both sides show to be on paper. A
// card that has taken over another's copies has their faces too, even if the other card has kept
// that face.
pub fn with_faces_known(printed: History, cards: [Current], with_backs: [Status]) -> History {
  require with_backs.size == cards.size
  claim every at, card in cards {
    with_backs[at] is :changed or not result.counts_as_changed(card.identity, cards)
  }

  // No other card gains a mark, and none that's waiting for its face loses one.
  claim every card in cards {
    printed.counts_as_changed(card.identity, cards)
      or not result.counts_as_changed(card.identity, cards)
  }

  claim every card in cards {
    not printed.is_waiting(card.identity, cards)
      or result.counts_as_changed(card.identity, cards)
      or any at, row in cards {
        row.identity == card.identity and with_backs[at] is not :changed
      }
  }

  (were_printed, is_changed) = (Set.of(printed.cards), printed.find_changed(cards))
  var taken_over = Set<Identity>(), complete = List<Current>()
  for at, card in cards {
    invariant every done in 0..at {
      not is_changed[done]
        or with_backs[done] is :changed
        or printed.cards.has(cards[done].identity)
        or taken_over.has(cards[done].identity)
    }

    invariant every row in taken_over {
      not printed.cards.has(row) and any done in 0..at {
        cards[done].identity == row and with_backs[done] is not :changed
      }
    }

    if with_backs[at] is :unchanged { complete.push(card) }
    if is_changed[at] and with_backs[at] is not :changed and not were_printed.has(card.identity) {
      taken_over.add(card.identity)
    }
  }

  added = identities(cards).filter(row => taken_over.has(row))
  prove every row: Identity {
    added.count(each => each == row) <= identities(cards).count(each => each == row)
  }

  prove every row: Identity {
    not added.has(row) or printed.cards.count(each => each == row) == 0
  }

  known = History {
    cards: printed.cards + added,
    copies: copies_at_least(printed, copies_wanted(complete)),
  }

  prove every noted: Identity {
    known.is_spare(noted, cards) == printed.is_spare(noted, cards)
  }

  prove every look: Look {
    known.has_spare_look(look, cards) == printed.has_spare_look(look, cards)
  }

  prove every name: Text {
    known.has_spare_name(name, cards) == printed.has_spare_name(name, cards)
  }

  known
}

fn copies_at_least(printed: History, least: Map<Look, Int>) -> Map<Look, u32> {
  claim every look: Look { (result.get(look) else 0) >= printed.copies_of(look) }

  var counts = copy printed.copies
  for look, count in least {
    if count > printed.copies_of(look) { counts[look] = u32(count) }
  }

  counts
}
