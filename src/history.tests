// Each card is written as its name, its look and its quantity, as in "A:x:2".
fn deck(cards: Str) -> List<Current> {
  cards.words().map(card => {
    [name, look, quantity] = card.split(':').list() else panic("a card has three parts")
    Current {
      identity: Identity { name, look },
      quantity: quantity.to_int() else panic("a number"),
    }
  })
}

pub fn printed_in_full(cards: Str) -> History {
  History {}.after_printing(deck(cards), deck(cards).map(card => card.quantity))
}

fn since(before: Str, now: Str) -> List<Status> { printed_in_full(before).statuses(deck(now)) }

test "a card is changed if it's new or looks different" {
  expect since("", "A:x:1") == [:changed]
  expect since("A:x:1 B:y:1", "A:x:1 B:z:1 C:w:1") == [:unchanged, :changed, :changed]
}

test "renaming, renumbering or reordering cards doesn't change them" {
  expect since("1:x:1 2:y:1", "1:new:1 2:x:1 3:y:1") == [:changed, :unchanged, :unchanged]
  expect since("A:x:1 A:y:1", "A:y:1 A:x:1") == [:unchanged, :unchanged]
}

test "one of two rows with the same name and look can be renamed" {
  expect since("A:x:1 A:x:1", "A:x:1 B:x:1") == [:unchanged, :unchanged]
  expect since("A:x:1 A:x:0", "B:x:1 A:x:0") == [:unchanged, :unchanged]
}

test "a card that comes to look like another still needs printing" {
  expect since("A:x:1 B:y:1", "A:x:1 B:x:1") == [:unchanged, :changed]
}

test "a card that takes over a look is changed, unless there are enough copies of it" {
  expect since("A:x:1 B:y:3", "A:z:1 B:x:3") == [:changed, :changed]
  expect since("A:x:3 B:y:3", "A:z:3 B:x:3") == [:changed, :unchanged]
}

test "a card with a new name and more copies is only short" {
  expect since("A:x:1 B:y:3", "C:x:3 B:y:3") == [:short, :unchanged]
}

test "a different quantity isn't a change, but a larger one leaves her short" {
  expect since("A:x:2 B:y:2", "A:x:1 B:y:3") == [:unchanged, :short]
  expect since("A:x:2", "A:x:2 A:x:1") == [:short, :short]
}

test "a card that was short stays short until it's printed" {
  now = deck("A:x:3 B:z:1")
  expect printed_in_full("A:x:2 B:y:1").after_printing(now, [0, 1]).statuses(now)
    == [:short, :unchanged]
  expect printed_in_full("A:x:2 B:y:1").after_printing(now, [3, 1]).statuses(now)
    == [:unchanged, :unchanged]
}

test "a card with no copies is neither taken as printed nor forgotten" {
  expect since("A:x:0", "A:x:2") == [:changed]
  benched = printed_in_full("A:x:2").after_printing(deck("A:x:0 B:y:1"), [0, 1])
  expect benched.statuses(deck("A:x:2")) == [:unchanged]
}

test "a card that was edited while it had no copies is unchanged once the edit is undone" {
  benched = printed_in_full("A:x:2").after_printing(deck("A:y:0 B:z:1"), [0, 1])
  expect benched.statuses(deck("A:y:2")) == [:changed]
  expect benched.statuses(deck("A:x:2")) == [:unchanged]
}

test "a card with no copies is forgotten if another has taken its copies or its place" {
  for now in ["A:y:0 B:x:2", "A:y:0 A:z:2"] {
    later = printed_in_full("A:x:2").after_printing(deck(now), [0, 2])
    expect later.statuses(deck("A:x:2") + deck(now)[1..]) == [:changed, :unchanged]
  }
}

test "a changed card that's left out stays changed, even if it looks like one that's printed" {
  now = deck("A:y:1 B:y:0")
  expect printed_in_full("A:x:1 B:z:1").after_printing(now, [1, 0]).statuses(now)
    == [:unchanged, :changed]
}

test "a row with no copies counts as printed along with one of the same name and look" {
  expect since("A:x:1 A:x:0", "A:x:1 A:x:0") == [:unchanged, :unchanged]
  expect since("A:x:1 A:x:0", "A:x:1 A:x:2") == [:short, :short]
}

test "going back to a look that was replaced is a change" {
  replaced = printed_in_full("A:x:1").after_printing(deck("A:y:1"), [1])
  expect replaced.statuses(deck("A:x:1")) == [:changed]
}

type Few = Int where 0 <= it <= 2

// The paper cards that the designer has, and the rows that she keeps them for.
type GameBox { copies: Map<Look, Int> = Map(), owners: Set<Identity> = Set() }

// She throws away the cards that are no longer in the list, unless they're only set aside.
fn GameBox.add_printing(edit self, cards: [Current], copies: [Quantity]) {
  @owners.retain(
    owner => cards.any(card => card.identity.name == owner.name and card.quantity == 0)
  )
  @owners.extend(cards.map(card => card.identity))
  @copies.retain((look, _) => @owners.any(owner => owner.look == look))
  for at, card in cards { @copies.get_or_insert(card.identity.look, 0) += copies[at] }
}

fn GameBox.has_whole_deck(self, cards: [Current]) -> Bool {
  @copies.all((look, count) => {
    count >= cards.sum(card => if card.identity.look == look { card.quantity } else { 0 })
  })
}

test "printing what's changed or short always leaves her a whole deck" (
  decks: List<List<(Few, Few, Few)>>,
) {
  var history = History {}, box = GameBox {}
  for rows in decks {
    cards = deck(rows.map(((name, look, quantity)) => "{name}:{look}:{quantity}").join(" "))
    statuses = history.statuses(cards)
    copies: List<Quantity> = List.filled_by(cards.size, at => if statuses[at] is :unchanged {
      0
    } else {
      cards[at].quantity
    })

    history = history.after_printing(cards, copies)

    box.add_printing(cards, copies)
    expect box.has_whole_deck(cards)
    for at, status in history.statuses(cards) {
      expect status is :unchanged or cards[at].quantity == 0
    }
  }
}

// Each of three cards has its own name and looks, and a version and a quantity at each playtest.
test "a card is changed just when it doesn't look as it did when it was itself last printed" (
  playtests: List<([(Few, Few); 3], Bool)>,
) {
  var history = History {}, on_paper: List<Look?> = [none, none, none]
  for (rows, prints_all) in playtests {
    cards = deck(List.filled_by(3, at => "{at}:{at}.{rows[at].0}:{rows[at].1}").join(" "))
    statuses = history.statuses(cards)
    var copies = List<Quantity>()
    for at, card in cards {
      expect (statuses[at] is :changed) == (on_paper[at] != card.identity.look)
      copies.push(if prints_all or statuses[at] is :changed { card.quantity } else { 0 })
      if copies[at] > 0 { on_paper[at] = card.identity.look }
    }

    history = history.after_printing(cards, copies)
  }
}

test "no renaming changes any card of a deck that's all printed" (
  rows: List<(Few, Few, Few, Few)>,
) {
  before = rows.map(((name, _, look, quantity)) => "{name}:{look}:{quantity}").join(" ")
  renamed = rows.map(((_, name, look, quantity)) => "{name}:{look}:{quantity}").join(" ")
  if not since(before, before).has(:changed) {
    expect since(before, renamed).all(status => status is :unchanged)
  }
}

// Each of three cards keeps its name and its quantity, and has any look at each playtest.
test "if she only edits cards, printing just the changed ones leaves her a whole deck" (
  quantities: [Few; 3],
  playtests: List<[Few; 3]>,
) {
  var history = History {}, box = GameBox {}
  for looks in playtests {
    cards = deck(List.filled_by(3, at => "{at}:{looks[at]}:{quantities[at]}").join(" "))
    statuses = history.statuses(cards)
    copies: List<Quantity> =
      List.filled_by(3, at => if statuses[at] is :changed { quantities[at] } else { 0 })
    history = history.after_printing(cards, copies)
    box.add_printing(cards, copies)
    expect box.has_whole_deck(cards)
  }
}
