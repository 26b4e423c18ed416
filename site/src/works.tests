const road = block.place(10, 17)

test "a work is paid for, and taking it back returns its price" {
  var works = Works()
  works.build(road, :curb)
  expect works.coins == 156
  works.build(road, :hollow)
  expect works.coins == 158 and works.cover(road) == :hollow
  works.build(road, :paving)
  expect works.coins == 160
}

test "the lawn can be put back for nothing" {
  var works = Works()
  works.build(block.place(12, 2), :hollow)
  works.build(block.place(12, 2), :soil)
  expect works.coins == 160
}

test "shops, porches and the town's drains are left alone" {
  var works = Works()
  expect works.build(block.place(20, 3), :soil) fails Refusal.indoors
  expect works.build(Shop.cafe.doorstep() + 1, :curb) fails Refusal.porch
  expect works.build(block.place(45, 14), :curb) fails Refusal.town_drain
}

test "the fund can be spent to the last coin, and no further" {
  var works = Works()
  for k in 0..4 { works.build(road + k, :drain) }
  expect works.build(road + 4, :soil) fails Refusal.too_dear
  works.raise(1)
  works.build(road + 4, :soil)
  expect works.coins == 0
}

test "waiting coins can't be spent, but on a drain in the same cell" {
  var works = Works()
  for k in 0..4 { works.build(road + k, :drain) }
  expect works.build(road, :soil, holds_water: true) fails Refusal.too_dear
  works.build(road, :drain, holds_water: true)
  works.build(road, :paving, holds_water: true)
  expect works.coins == 0 and works.coins_on_their_way() == 40
  expect works.build(road + 4, :drain) fails Refusal.too_dear
  works.build(road, :drain, holds_water: true)
  expect works.coins == 0 and works.coins_on_their_way() == 0
}

test "the curbs around a door are that shop's barrier, and far ones are the street's" (shop: Shop) {
  var works = Works()
  for at in ring_around(shop) + [road] { works.build(at, :curb) }
  for each in Shop.all {
    expect works.curbs(:shop(each)) == (if each == shop { ring_around(shop) } else { [] })
  }

  expect works.curbs(:street) == [road]
}

// The square of the distance from a cell's middle to a shop's door, in half meters so that it's
// exact.
fn squared_gap(at: Place, shop: Shop) -> Int {
  front = if shop.facing() == 1 { block.north_fronts } else { block.south_fronts }
  (2 * (block.column(at) - shop.door)).pow(2) + (2 * (block.row(at) - front) + 1).pow(2)
}

test "every cell's curb belongs to the nearest door in reach, or in a tie to the shop behind it" {
  for at in 0..block.cell_count {
    in_reach = Shop.all.filter(shop => squared_gap(at, shop) <= 11 * 11)
    var owners = in_reach.filter(shop => {
      in_reach.all(other => squared_gap(at, shop) <= squared_gap(at, other))
    })

    if owners.size > 1 {
      owners.retain(shop => shop.left <= block.column(at) < shop.right)
      expect owners.size == 1
    }

    expect barrier_at(at) == (if owners is [owner] { :shop(owner) } else { :street })
  }
}
