fn with_one_frame() -> Template {
  var design = Template.new()
  design.add(Frame { column: "rules", area: Area { x: 10, y: 20, width: 30, height: 40 } })
  design
}

test "a frame moves as far as the card's edge, and keeps its size" {
  var design = with_one_frame()
  design.move(0, 1, -2)
  expect design.frames[0].area == Area { x: 11, y: 18, width: 30, height: 40 }
  design.move(0, 100, -100)
  expect design.frames[0].area == Area { x: 33, y: 0, width: 30, height: 40 }
}

test "a frame grows as far as the card's edge, and keeps its corner" {
  var design = with_one_frame()
  design.resize(0, 100, -100)
  expect design.frames[0].area == Area { x: 10, y: 20, width: 53, height: 3 }
}

test "frames stretch with the card" {
  var design = with_one_frame()
  design.resize_card(CardSize { width: 126, height: 44 })
  expect design.frames[0].area == Area { x: 20, y: 10, width: 60, height: 20 }
}

test "a card size has to fit on the paper" {
  expect CardSize.parse(" 70 X 120") == CardSize { width: 70, height: 120 }
  expect CardSize.parse("196×265") is not none
  expect CardSize.parse(each("", "63", "63x", "19x88", "197x88", "63x266", "63.5x88")) is none
}
