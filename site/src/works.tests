const road = block.place(10, 17)

test "a work is paid for, and taking it back returns its price" {
  var works = Works()
  works.build(road, :curb)
  expect works.coins == 156
  works.build(road, :hollow)
  expect works.coins == 158 and works.cover(road) == :hollow
  works.build(road, :paving)
  expect works.coins == 160
}

test "the lawn can be put back for nothing" {
  var works = Works()
  works.build(block.place(12, 2), :hollow)
  works.build(block.place(12, 2), :soil)
  expect works.coins == 160
}

test "shops, porches and the town's drains are left alone" {
  var works = Works()
  expect works.build(block.place(20, 3), :soil) fails Refusal.indoors
  expect works.build(Shop.cafe.doorstep() + 1, :curb) fails Refusal.porch
  expect works.build(block.place(45, 14), :curb) fails Refusal.town_drain
}

test "the fund can be spent to the last coin, and no further" {
  var works = Works()
  for k in 0..4 { works.build(road + k, :drain) }
  expect works.build(road + 4, :soil) fails Refusal.too_dear
  works.raise(1)
  works.build(road + 4, :soil)
  expect works.coins == 0
}

test "the curbs around a door are that shop's barrier, and far ones are nobody's" (shop: Shop) {
  var works = Works()
  for at in ring_around(shop) + [road] { works.build(at, :curb) }
  for each in Shop.all {
    expect works.barrier(each) == (if each == shop { ring_around(shop) } else { [] })
  }
}
