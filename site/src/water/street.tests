import ./cell { liter }

test "each source's water is tallied where it has gone" {
  var street = Street()
  street.pour(:hose, block.place(12, 3), 10 * liter)
  street.pour(:rain, block.place(45, 14), 20 * liter)
  for _ in 0..2 { street.sink() }
  expect street.tally(:hose) == Tally { surface: 9660, soil: 340, drains: 0 }
  expect street.tally(:rain) == Tally { surface: 0, soil: 0, drains: 20 * liter }
  expect street.tally(:hydrant) == Tally { surface: 0, soil: 0, drains: 0 }
}

test "a shop floods through its own door, above its own threshold" (shop: Shop) {
  var street = Street()
  street.pour(:hose, shop.doorstep(), shop.threshold_mm * liter)
  for each in Shop.all { street.visit(each) }
  expect street.floors.all(floor => floor.water.total == 0)

  street.pour(:hose, shop.doorstep(), 4 * liter + sponge_rate)
  for each in Shop.all { street.visit(each) }
  expect street.floor(shop).water.total == liter
  expect street.floors.sum(floor => floor.water.total) == liter
}

test "water can't be spilled into a building" {
  var street = Street()
  (outside, inside) = (Shop.bakery.doorstep(), Shop.bakery.doorstep() - block.width)
  street.pour(:hose, outside, 500 * liter)
  street.spill(outside, inside, 500 * liter)
  expect street.cells[inside].puddle.total == 0
}
