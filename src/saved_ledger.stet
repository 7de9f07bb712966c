// How a ledger is written in printed.json, and how each form that the file has had is read.
//
// 1. Before faces only, it had just `cards` and `copies`, which go by the look of both sides.
//    `infer_faces` works out the history by face.
// 2. The first version with faces only added `faces`. To say that a card had been printed without
//    its back, it put the look of the card's face in `cards`. `infer_backless` finds those cards.
// 3. Today's form names those cards in `backless`.
//
// The file doesn't say which form it has, so every file goes through both steps. It's only written
// in today's form at the next printing.
import json { Json }
import ./artwork { Look }
import ./deck { Card }
import ./history { History, Identity }
import ./ledger { Ledger }
import ./survey { Survey }
import ./template { Template }
import ./two_sided { TwoSidedHistory }

pub data SavedLedger {
  cards: List<Identity> = [],
  copies: Map<Look, u32> = Map(),
  backless: Set<Text> = Set(),
  faces: SavedFaces = SavedFaces {},
}

// `backless` means nothing here. Saved files have it, always empty, so it has to stay.
pub data SavedFaces {
  cards: List<Identity> = [],
  copies: Map<Look, u32> = Map(),
  backless: Set<Text> = Set(),
}

pub SavedLedger is Json { is_saved = true }

pub fn SavedLedger.of(ledger: Ledger) -> SavedLedger {
  claim identical(result.as_written(), ledger)

  TwoSidedHistory { printed, backless } = ledger.by_both_sides
  faces = SavedFaces { cards: ledger.by_face.cards, copies: ledger.by_face.copies }
  SavedLedger { cards: printed.cards, copies: printed.copies, backless, faces }
}

// Reads a file of any form, for a game that now has this design and these cards.
pub fn SavedLedger.ledger(take self, design: Template, cards: [Card]) -> Ledger {
  var ledger = @as_written()

  // The order matters. `infer_faces` copies the looks that it can't place from one history to the
  // other, and `infer_backless` would take each of those for a card that has no back.
  infer_backless(edit ledger)
  infer_faces(edit ledger, design, cards)
  ledger
}

fn SavedLedger.as_written(take self) -> Ledger {
  printed = History { cards: @cards, copies: @copies }
  Ledger {
    by_both_sides: TwoSidedHistory { printed, backless: @backless },
    by_face: History { cards: @faces.cards, copies: @faces.copies },
  }
}

// In form 2, a card that has the same look in both histories was printed without its back.
fn infer_backless(edit ledger: Ledger) {
  faces = Set.of(ledger.by_face.cards)
  in_both = ledger.by_both_sides.printed.cards.filter(noted => faces.has(noted))
  ledger.by_both_sides.backless.extend(in_both.map(noted => noted.name))
}

// In form 1, the look of both sides still tells which face was printed, so long as some card has
// that look now.
fn infer_faces(edit ledger: Ledger, design: Template, cards: [Card]) {
  claim identical(ledger.by_both_sides, (old ledger).by_both_sides)
  claim (old ledger).by_face.cards.is_empty() or identical(ledger, old ledger)

  printed = ledger.by_both_sides.printed
  if printed.cards.is_empty() or not ledger.by_face.cards.is_empty() { return }

  looks = Survey.of(design, cards).verdicts.map(verdict => verdict.looks)
  ledger.by_face = with_looks(printed, Map.of(looks, each => (each.with_back, each.without_back)))
}

// Replaces each look that's a key of `new_looks`. Looks that become one pool their copies.
fn with_looks(printed: History, new_looks: Map<Look, Look>) -> History {
  var copies = Map<Look, u32>()
  for look, count in printed.copies {
    copies.get_or_insert(new_looks.get(look) else look, 0) += count
  }

  cards =
    printed.cards.map(card => Identity { ..card, look: new_looks.get(card.look) else card.look })
  History { cards, copies }
}
