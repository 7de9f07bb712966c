const poker_on_a4 = Setup { card: CardSize {}, paper: :a4, flip: :long_edge }

test "nine poker cards fit either paper, and the tenth starts a new sheet" {
  sheets = impose([4, 0, 6], Setup { ..poker_on_a4, paper: each(Paper.all) })
  expect sheets.map(sheet => sheet.front.map(face => face.card))
    == [[0, 0, 0, 0, 2, 2, 2, 2, 2], [2]]
}

test "the back of the top left card is at the top right, after a flip about the long edge" {
  sheet = impose([1], poker_on_a4)[0]
  expect sheet.front[0].rect == Rect { left: 10_500, top: 16_500, right: 73_500, bottom: 104_500 }
  expect sheet.back[0].rect == Rect { left: 136_500, top: 16_500, right: 199_500, bottom: 104_500 }
}

test "after a flip about the short edge it's at the bottom left, upside down" {
  expect impose([1], Setup { ..poker_on_a4, flip: :short_edge })[0].back == [
    Place {
      card: 0,
      rect: Rect { left: 10_500, top: 192_500, right: 73_500, bottom: 280_500 },
      is_upside_down: true,
    },
  ]
}

test "no copies take no paper" { expect impose([0, 0], poker_on_a4).is_empty() }

test "every size of card can be printed, and only the last sheet has gaps" (
  setup: Setup,
  count: u8,
) {
  sheets = impose([Int(count)], setup)
  expect sheets.size == Int(count).ceil_div(setup.cards_per_sheet())
}
