import ./history { printed_in_full }

test "looks that become one pool their copies, and the others are left as they are" {
  renamed = with_looks(printed_in_full("A:x:1 B:y:2 C:z:3"), Map.of_pairs([("x", "f"), ("y", "f")]))
  expect renamed == printed_in_full("A:f:1 B:f:2 C:z:3")
}

test "a card that form 1 has with a look that no card has now isn't taken to lack its back" {
  printed = printed_in_full("A:x:1")
  ledger = SavedLedger { cards: printed.cards, copies: printed.copies }.ledger(Template.new(), [])
  expect ledger.by_face == printed and ledger.by_both_sides == TwoSidedHistory { printed }
}
